// Shares out one color's lots so that its patches stay whole. The plan and the shopping list both
// go by this, which is why the plan does what the list said once a purchase is in the box.
import ./diary { Diary }
import ./estimate { Estimate }
import ./packing
import ./patches { Patch }
import ./units { ColorId, LotId, MotifId }

// Unbegun motifs that have to share a lot, which may be any.
pub data Parcel { motifs: List<MotifId>, need: Size }

// `rooms` is what each lot has after its begun motifs and the `tied` ones, with the newest lot
// last. `spoiled` has the patches that were passed over too.
pub data Allotment {
  rooms: Map<LotId, Size>,
  tied: Map<MotifId, LotId> = Map(),
  spoiled: List<Patch> = [],
  parcels: List<Parcel> = [],
}

// Each parcel's place among the lots, by its first motif. All of a color's allotments have the lots
// in the same order, so one's fit can be used for another that has the same parcels and more.
pub type Fit = Map<MotifId, Size>

// What each lot has beyond the needs of its begun motifs. It's negative if one of them is short.
pub fn spare_by_lot(diary: Diary, estimate: Estimate, color: ColorId) -> Map<LotId, Int> {
  var spare = Map<LotId, Int>()
  for id, lot in diary.lots {
    if lot.color == color { spare[id] = 0 }
  }

  for id, skein in diary.skeins {
    if spare.has(skein.lot) { spare[skein.lot] += estimate.left(id, skein) }
  }

  for id, motif in diary.motifs {
    if motif.color == color
        and diary.is_wanted(motif)
        and estimate.tally.progress.lot(id) is some(lot) {
      spare[lot] -= estimate.need(id, motif)
    }
  }

  spare
}

fn rooms_of(spare: Map<LotId, Int>) -> Map<LotId, Size> {
  Map.of_pairs(spare.map((lot, length) => (lot, Size(max(0, length)))))
}

pub fn parcel(diary: Diary, estimate: Estimate, motifs: [MotifId]) -> Parcel {
  Parcel { motifs, need: motifs.sum(id => Int(estimate.need(id, diary.motifs[id]))) }
}

// `found` has the patch with the oldest motif first, which settles a tie for a lot's thread.
pub fn Allotment.new(
  diary: Diary,
  estimate: Estimate,
  found: [Patch],
  spare: Map<LotId, Int>,
) -> Allotment {
  // Each patch that's in two lots is named, and none is that has no stitches yet.
  claim every patch in found {
    if patch.is_spoiled(estimate) { result.spoiled.has(patch) }
  }

  claim every patch in result.spoiled {
    patch.motifs.any(id => estimate.tally.progress.lot(id) is not none)
  }

  var allotment = Allotment { rooms: rooms_of(spare) }
  in_order = found
    .map(patch => (patch, parcel(diary, estimate, patch.unbegun(estimate))))
    .sorted_by(((patch, rest)) => (diary.commissions[patch.commission].due, -rest.need))
  for at, (patch, rest) in in_order {
    invariant every (done, _) in in_order[..at] {
      if done.is_spoiled(estimate) { allotment.spoiled.has(done) }
    }

    tie = patch.tied_to(estimate)
    if tie is some(lot) and rest.need <= allotment.rooms[lot] {
      allotment.rooms[lot] -= rest.need
      for id in rest.motifs { allotment.tied[id] = lot }
    } else if tie is none and not patch.is_spoiled(estimate) {
      allotment.parcels.push(rest)
    } else {
      allotment.spoiled.push(patch)
      for id in rest.motifs { allotment.parcels.push(parcel(diary, estimate, [id])) }
    }
  }

  allotment
}

// With nothing added to any lot, which is how the second purchase and the plan see it.
pub fn Allotment.of_box(
  diary: Diary,
  estimate: Estimate,
  color: ColorId,
  found: [Patch],
) -> Allotment {
  Allotment(diary, estimate, found, spare_by_lot(diary, estimate, color))
}

pub fn Allotment.needs(self) -> List<Size> { @parcels.map(it => it.need) }

// What the parcels that these lots can't take need in all, which is what a new lot has to have.
pub fn Allotment.left_out(self) -> Size {
  packing.left_out(@needs(), packing.pack(@needs(), @rooms.values()))
}

// Fills the older lots as well as it can, and gives the rest to the newest whether it fits or not.
// Returns each parcel's place among the lots, and how much the newest then lacks.
pub fn Allotment.newest_last(self) -> (List<Size>, Size) {
  require not @rooms.is_empty()

  newest = @rooms.size - 1
  places = packing.pack(@needs(), @rooms.values()[..newest])
  lack = packing.left_out(@needs(), places) - @rooms.value_at(newest)
  (places.map(place => place else newest), max(0, lack))
}

// Each parcel's place among the lots, if they all fit in the box. A large packing can miss a tight
// fit, so the first that's tried is the one that she bought the newest lot for.
fn Allotment.places(self) -> List<Size>? {
  if @needs().sum() > @rooms.values().sum() { return none }
  if not @rooms.is_empty() and @newest_last() is (places, 0) { return places }
  places = packing.pack(@needs(), @rooms.values())
  if places.has(none) { none } else { places.filter_map(place => place) }
}

// One way to fit all the parcels in the box, if there is one.
pub fn Allotment.fit(self) -> Fit? {
  var fit = Map<MotifId, Size>()
  for at, place in try @places() { fit[@parcels[at].motifs[0]] = place }
  fit
}
