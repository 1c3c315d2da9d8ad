// The groups of motifs in which a change of lot would show.
import ./diary { Diary, Motif, Spot }
import ./estimate { Estimate }
import ./seams
import ./units { ColorId, CommissionId, LotId, MotifId }

// A motif, its neighbors, theirs, and so on. The oldest motif comes first.
pub data Patch { commission: CommissionId, motifs: List<MotifId> }

data Piece { id: MotifId, commission: CommissionId, spot: Spot, is_finished: Bool }

// The patch with the oldest motif comes first.
pub fn of_color(diary: Diary, estimate: Estimate, color: ColorId) -> List<Patch> {
  // Every motif of the color is in a patch, which has all of its neighbors too.
  claim every a, one in diary.motifs {
    if one.color == color and diary.is_wanted(one) {
      any patch in result {
        patch.motifs.has(a) and every b, other in diary.motifs {
          if other.color == color
              and diary.is_wanted(other)
              and are_neighbors(piece_of(estimate, a, one), piece_of(estimate, b, other)) {
            patch.motifs.has(b)
          }
        }
      }
    }
  }

  group(pieces_of(diary, estimate, color))
}

fn pieces_of(diary: Diary, estimate: Estimate, color: ColorId) -> List<Piece> {
  claim every id, motif in diary.motifs {
    if motif.color == color and diary.is_wanted(motif) { result.has(piece_of(estimate, id, motif)) }
  }

  var pieces = List<Piece>()
  for id, motif in diary.motifs {
    if motif.color == color and diary.is_wanted(motif) {
      pieces.push(piece_of(estimate, id, motif))
    }
  }

  pieces
}

fn piece_of(estimate: Estimate, id: MotifId, motif: Motif) -> Piece {
  is_finished = estimate.tally.progress.done(id) == motif.stitches
  Piece { id, commission: motif.commission, spot: motif.spot, is_finished }
}

fn group(pieces: [Piece]) -> List<Patch> {
  claim every piece in pieces {
    any patch in result {
      patch.motifs.has(piece.id) and every other in pieces {
        if are_neighbors(piece, other) { patch.motifs.has(other.id) }
      }
    }
  }

  var patches = List<Patch>()
  labels = label_patches(pieces)
  for first, label in labels {
    invariant every done in 0..first {
      labels[done] != done or any patch in patches {
        every at, piece in pieces { labels[at] != done or patch.motifs.has(piece.id) }
      }
    }

    if label != first { continue }
    var motifs = List<MotifId>()
    for at, piece in pieces {
      invariant every done in 0..at { labels[done] != first or motifs.has(pieces[done].id) }

      if labels[at] == first { motifs.push(piece.id) }
    }

    patches.push(Patch { commission: pieces[first].commission, motifs })
  }

  patches
}

// Labels each piece with the position of the first piece of its patch.
fn label_patches(pieces: [Piece]) -> List<Int> {
  claim result.size == pieces.size
  claim every label in result { 0 <= label < result.size and result[label] == label }
  claim every a in 0..pieces.size {
    every b in 0..pieces.size {
      if are_neighbors(pieces[a], pieces[b]) { result[a] == result[b] }
    }
  }

  var labels = List.filled_by(pieces.size, at => at)
  for a in 0..pieces.size {
    for b in 0..pieces.size {
      if labels[a] == labels[b] or not are_neighbors(pieces[a], pieces[b]) { continue }
      (first, other) = (min(labels[a], labels[b]), max(labels[a], labels[b]))
      labels = labels.map(label => if label == other { first } else { label })
    }
  }

  labels
}

fn are_neighbors(a: Piece, b: Piece) -> Bool {
  a.commission == b.commission
    and not (a.is_finished and b.is_finished)
    and seams.spacing(a.spot, b.spot) != :apart
}

// Whether it has stitches on the cloth in two lots.
pub fn Patch.is_spoiled(self, estimate: Estimate) -> Bool {
  claim result == any a in @motifs {
    any b in @motifs {
      estimate.tally.progress.lot(a) is some(one)
        and estimate.tally.progress.lot(b) is some(other)
        and one != other
    }
  }

  lots = @motifs.filter_map(id => estimate.tally.progress.lot(id))
  lots.any(lot => lot != lots[0])
}

// The one lot that it has stitches on the cloth in.
pub fn Patch.tied_to(self, estimate: Estimate) -> LotId? {
  if @is_spoiled(estimate) { return none }
  @motifs.filter_map(id => estimate.tally.progress.lot(id)).first()
}

pub fn Patch.unbegun(self, estimate: Estimate) -> List<MotifId> {
  @motifs.filter(id => estimate.tally.progress.lot(id) is none)
}

// Whether its motifs differ in their lots. One that has none waits for a lot that has yet to be
// bought, which is unlike any in the box.
pub fn Patch.changes_lot(self, lot_of: fn(MotifId) -> LotId?) -> Bool {
  lots = @motifs.map(id => lot_of(id))
  lots.any(lot => lot != lots[0])
}
