// One color's unbegun motifs, and the thread that there is to share among them. A commission is
// known here by its rank, which is its place in the queue for thread.
import ./allotment { Allotment, Fit }
import ./diary { Diary, Shade }
import ./estimate { Estimate }
import ./patches { Patch }
import ./plan { Demand, Plan }
import ./scoring { Job, Stitched, Supply }
import ./search
import ./units { ColorId, LotId, MotifId }

// A lot for each unbegun motif. One that has to wait for thread isn't listed.
pub type Wishes = Map<MotifId, LotId>

// `stranded` are the begun motifs that are short, and `spare` is what each lot has for the unbegun.
pub type Sharing {
  pub readonly diary: read Diary,
  estimate: read Estimate,
  color: ColorId,
  pub readonly patches: List<Patch>,
  pub readonly unbegun: List<MotifId>,
  pub readonly stranded: List<MotifId>,
  spare: Map<LotId, Int>,
  shades: Map<LotId, Shade>,
}

// `demands` are all of the color's, and their order settles ties. `booked` has at least the begun
// ones.
pub fn Sharing.new(
  diary: Diary,
  estimate: Estimate,
  color: ColorId,
  demands: [Demand],
  booked: Plan,
) -> Sharing {
  spare = allotment.spare_by_lot(diary, estimate, color)
  Sharing {
    diary,
    estimate,
    color,
    patches: patches.of_color(diary, estimate, color),
    unbegun: demands.filter(it => it.begun_in is none).map(it => it.motif),
    stranded: booked.bookings
      .filter(it => it.demand.begun_in is not none and it.missing > 0)
      .map(it => it.demand.motif),
    shades: Map.of(spare.keys(), lot => (lot, diary.lots[lot].shade)),
    spare,
  }
}

// The same thread, for only the commissions of some ranks.
pub fn Sharing.only(self, is_in: fn(Size) -> Bool) -> Sharing {
  Sharing {
    ..self,
    patches: @patches.filter(patch => is_in(@rank_of(patch))),
    unbegun: @unbegun.filter(id => is_in(@rank(id))),
  }
}

// Takes out the thread that other commissions' motifs have been given.
pub fn Sharing.set_aside(edit self, given: Wishes) {
  for id, lot in given { @spare[lot] -= @need(id) }
}

// Supposes that the box also had this much of a new lot, true to color.
pub fn Sharing.add_new_lot(edit self, length: Int) {
  lot = LotId((@spare.map((known, _) => Int(known)).max() else 0) + 1)
  @spare[lot] = length
  @shades[lot] = 0
}

pub fn Sharing.rank(self, id: MotifId) -> Size { @diary.rank(@diary.motifs[id]) }

pub fn Sharing.rank_of(self, patch: Patch) -> Size { @rank(patch.motifs[0]) }

pub fn Sharing.need(self, id: MotifId) -> Int { @estimate.need(id, @diary.motifs[id]) }

pub fn Sharing.unbegun_in(self, patch: Patch) -> List<MotifId> { patch.unbegun(@estimate) }

// Whether all of a patch would have thread, and in one lot.
pub fn Sharing.is_whole(self, patch: Patch, wishes: Wishes) -> Bool {
  @lot_with(wishes, patch.motifs[0]) is not none
    and not patch.changes_lot(id => @lot_with(wishes, id))
}

// Whether a patch would change lot, though some lot has enough for all of it.
pub fn Sharing.is_split_by_choice(self, patch: Patch, wishes: Wishes) -> Bool {
  need = @unbegun_in(patch).sum(id => @need(id))
  patch.changes_lot(id => @lot_with(wishes, id))
    and not patch.is_spoiled(@estimate)
    and @spare.any((_, length) => length >= need)
}

fn Sharing.lot_with(self, wishes: Wishes, id: MotifId) -> LotId? {
  @estimate.tally.progress.lot(id) else wishes.get(id)
}

// The `kept` patches go whole, unless they're spoiled or passed over. Each of `motifs` that isn't
// in one of them goes by itself.
pub fn Sharing.allot(self, kept: [Patch], motifs: [MotifId] = []) -> Allotment {
  var allotted = Allotment(@diary, @estimate, kept, @spare)
  in_patches = Set.of(kept.flat_map(patch => patch.motifs))
  for id in motifs {
    if not in_patches.has(id) {
      allotted.parcels.push(allotment.parcel(@diary, @estimate, [id]))
    }
  }

  allotted
}

// The best lots that the search finds for an allotment. Each of `known_fits` places some of its
// parcels, in case the search is cut short before it finds as good a fit.
pub fn Sharing.best_lots(self, allotted: Allotment, known_fits: [Fit] = []) -> Wishes {
  supplies = allotted.rooms.map((lot, room) => Supply { lot, shade: @shades[lot], room })

  // A motif that's tied to a lot is as good as stitched in it.
  stitched = @diary.motifs.filter_map((id, motif) => {
    if motif.color != @color or not @diary.is_wanted(motif) { return none }
    lot = try @lot_with(allotted.tied, id)
    Stitched { rank: @rank(id), spot: motif.spot, lot }
  })

  parcels = allotted.parcels
    .map(parcel => (@rank(parcel.motifs[0]), parcel))
    .sorted_by(((rank, parcel)) => (rank, -parcel.need))
  jobs = parcels.map(((rank, parcel)) => Job {
    rank,
    spots: parcel.motifs.map(id => @diary.motifs[id].spot),
    need: parcel.need,
  })

  fits = known_fits.map(fit => parcels.map(((_, parcel)) => fit.get(parcel.motifs[0])))
  var wishes = copy allotted.tied
  for at, chosen in search.choose_lots(jobs, stitched, supplies, known_fits: fits) {
    lot = chosen else continue
    for id in parcels[at].1.motifs { wishes[id] = lot }
  }

  wishes
}
