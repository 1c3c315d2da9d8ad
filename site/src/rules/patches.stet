// The groups of motifs in which a change of lot would show.
import ./diary { Diary, Spot }
import ./estimate { Estimate }
import ./seams
import ./units { ColorId, CommissionId, LotId, MotifId }

// A motif, its neighbors, theirs, and so on. The oldest motif comes first.
pub data Patch { commission: CommissionId, motifs: List<MotifId> }

data Piece { id: MotifId, commission: CommissionId, spot: Spot, is_finished: Bool }

// The patch with the oldest motif comes first.
pub fn of_color(diary: Diary, estimate: Estimate, color: ColorId) -> List<Patch> {
  var pieces = List<Piece>()
  for id, motif in diary.motifs {
    if motif.color != color or not diary.is_wanted(motif) { continue }
    is_finished = estimate.stitches_to_do(id, motif) == 0
    pieces.push(Piece { id, commission: motif.commission, spot: motif.spot, is_finished })
  }

  var patches = List<Patch>()
  labels = label_patches(pieces)
  for first, label in labels {
    if label != first { continue }
    var motifs = List<MotifId>()
    for at, piece in pieces {
      if labels[at] == first { motifs.push(piece.id) }
    }

    patches.push(Patch { commission: pieces[first].commission, motifs })
  }

  patches
}

// Labels each piece with the position of the first piece of its patch.
fn label_patches(pieces: [Piece]) -> List<Int> {
  var labels = List.filled_by(pieces.size, at => at)
  for a in 0..pieces.size {
    for b in 0..a {
      if labels[a] == labels[b] or not are_neighbors(pieces[a], pieces[b]) { continue }
      (first, other) = (min(labels[a], labels[b]), max(labels[a], labels[b]))
      labels = labels.map(label => if label == other { first } else { label })
    }
  }

  labels
}

fn are_neighbors(a: Piece, b: Piece) -> Bool {
  a.commission == b.commission
    and not (a.is_finished and b.is_finished)
    and seams.spacing(a.spot, b.spot) != :apart
}

// Whether it has stitches on the cloth in two lots.
pub fn Patch.is_spoiled(self, estimate: Estimate) -> Bool {
  lots = @motifs.filter_map(id => estimate.tally.progress.lot(id))
  lots.any(lot => lot != lots[0])
}

// The one lot that it has stitches on the cloth in.
pub fn Patch.tied_to(self, estimate: Estimate) -> LotId? {
  if @is_spoiled(estimate) { return none }
  @motifs.filter_map(id => estimate.tally.progress.lot(id)).first()
}

pub fn Patch.unbegun(self, estimate: Estimate) -> List<MotifId> {
  @motifs.filter(id => estimate.tally.progress.lot(id) is none)
}
