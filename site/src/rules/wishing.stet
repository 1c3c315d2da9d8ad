// Proposes a lot for each unbegun motif of one color. `plan` keeps its rules whatever these are.
import ./allotment { Allotment }
import ./diary { Diary }
import ./estimate { Estimate }
import ./packing
import ./patches { Patch }
import ./scoring { Job, Stitched, Supply }
import ./search
import ./units { ColorId, LotId, MotifId }

// A motif that has to wait for thread isn't listed.
pub type Wishes = Map<MotifId, LotId>

// The patches of some commissions, and their `unbegun` motifs. `spare` is what each lot has for
// them, and `stranded` are the begun motifs that are short.
type Sharing {
  diary: read Diary,
  estimate: read Estimate,
  color: ColorId,
  found: List<Patch>,
  unbegun: List<MotifId>,
  spare: Map<LotId, Int>,
  stranded: [MotifId],
}

// The first `turns` commissions, whose `patches` the box could all keep whole. `fit` is one way to
// do that, and also has those motifs of their spoiled patches that there's thread for.
data Counted { turns: Size = 0, patches: List<Patch> = [], fit: Wishes = Map() }

pub fn find_wishes(
  diary: Diary,
  estimate: Estimate,
  color: ColorId,
  spare: Map<LotId, Int>,
  unbegun: [MotifId],
  stranded: [MotifId],
) -> Wishes {
  found = patches.of_color(diary, estimate, color)
  Sharing { diary, estimate, color, found, unbegun, spare, stranded }.wishes()
}

// Patches are kept whole if the box has the thread for that. Otherwise each motif goes by itself,
// and then the splits that aren't called for are undone.
fn Sharing.wishes(self) -> Wishes {
  whole = Allotment(@diary, @estimate, @found, @spare)
  if whole.lots() is some(fit) { return @search_lots(whole, [fit]) }
  singly = @search_lots(@allot([], @unbegun), [])
  counted = @count(whole.spoiled)
  @shield(@mend(singly, counted), counted.turns)
}

// `kept` are patches that the second purchase keeps whole too. Each of the other `motifs` goes by
// itself.
fn Sharing.allot(self, kept: [Patch], motifs: [MotifId]) -> Allotment {
  var allotted = Allotment(@diary, @estimate, kept, @spare)
  in_patches = Set.of(kept.flat_map(patch => patch.motifs))
  for id in motifs {
    if not in_patches.has(id) {
      allotted.parcels.push(allotment.parcel(@diary, @estimate, [id]))
    }
  }

  allotted
}

fn Sharing.keeps(self, wishes: Wishes, kept: [Patch]) -> Bool {
  kept.map(patch => patch.lots_with(@estimate, wishes)).all(it => it.size == 1 and not it.has(none))
}

fn Sharing.rank(self, id: MotifId) -> Size { @diary.rank(@diary.motifs[id]) }

fn Sharing.need(self, id: MotifId) -> Int { @estimate.need(id, @diary.motifs[id]) }

fn Sharing.count(self, spoiled: [Patch]) -> Counted {
  var counted = Counted {}
  for rank, commission in @diary.queue() {
    own = @found.filter(patch => patch.commission == commission)
    if own.all(patch => patch.unbegun(@estimate).is_empty()) { continue }
    kept = counted.patches + own.filter(patch => not spoiled.has(patch))
    aside = own.filter(patch => spoiled.has(patch)).flat_map(patch => patch.unbegun(@estimate))
    fit = @fit_beside(kept, counted.fit.keys(), aside) else break
    counted = Counted { turns: rank + 1, patches: kept, fit }
  }

  counted
}

// Places `kept` and `earlier`, and then as many of `more` as it can, smallest first. So none that's
// left out could have had the thread that goes to a later commission.
fn Sharing.fit_beside(self, kept: [Patch], earlier: [MotifId], more: [MotifId]) -> Wishes? {
  motifs = earlier + more.sorted_by(id => (@need(id), Int(id)))
  var fit = try @allot(kept, earlier).lots(), placed = earlier.size, most = motifs.size
  while placed < most {
    tried = (placed + most + 1) / 2
    match @allot(kept, motifs[..tried]).lots() {
      some(larger) => (fit, placed) = (larger, tried)
      none => most = tried - 1
    }
  }

  fit
}

// Keeps the counted patches whole, but for any that has to be split to cover all of a commission.
fn Sharing.mend(self, singly: Wishes, counted: Counted) -> Wishes {
  split = counted.patches.filter(patch => not @keeps(singly, [patch]))
  first = @rank((split.first() else return singly).motifs[0])
  short = @shortfalls(singly, after: first)

  // While these have thread, every commission that `singly` covers is still covered.
  last_covered = @unbegun.map(id => @rank(id)).filter(rank => not short[rank]).max() else -1
  held = @unbegun.filter(id => singly.has(id) and @rank(id) <= last_covered)

  wanting = @unbegun.filter(id => counted.fit.has(id) or @rank(id) >= counted.turns)
  covering = @allot(counted.patches, wanting.filter(id => counted.fit.has(id) or held.has(id)))
  fits = [some(counted.fit), covering.lots()].filter_map(fit => fit)
  all_whole = @search_lots(@allot(counted.patches, wanting), fits)
  if @shortfalls(all_whole, after: first) <= short { return all_whole }

  // Some patch has to be split, but maybe not all that were.
  var kept = counted.patches.filter(patch => not split.has(patch)), best: Wishes? = none
  for patch in split {
    kept.push(patch)
    if @allot(kept, held).lots() is some(fit) { best = fit } else { kept.pop() }
  }

  fit = best else return singly
  mended = @search_lots(@allot(kept, @unbegun.filter(id => wanting.has(id) or held.has(id))), [fit])
  if @keeps(mended, kept) and @shortfalls(mended, after: first) <= short { mended } else { singly }
}

// A later commission that's short anyway can lead the search to split even a patch that isn't
// counted. If that's whole without it, the earlier commissions are planned first, and it gets what
// they leave.
fn Sharing.shield(self, wishes: Wishes, counted_turns: Size) -> Wishes {
  short = @shortfalls(wishes)
  last_short = @unbegun.map(id => @rank(id)).filter(rank => short[rank]).max() else return wishes
  split = @found.filter(it => @rank(it.motifs[0]) < last_short and @might_mend(wishes, it))
  last_split = split.map(patch => @rank(patch.motifs[0])).max() else return wishes
  turns = max(last_split + 1, counted_turns)
  earlier = @found.count(it => @rank(it.motifs[0]) < turns and not it.unbegun(@estimate).is_empty())
  if turns > last_short or earlier > packing.exact_items { return wishes }

  without = @only(rank => rank < turns or not short[rank]).wishes()
  if not split.any(patch => @keeps(without, [patch])) { return wishes }
  var together = without.filter((id, _) => @rank(id) < turns), later = @only(rank => rank >= turns)
  for id, lot in together { later.spare[lot] -= @need(id) }
  for id, lot in later.wishes() { together[id] = lot }
  if @shortfalls(together) <= short { together } else { wishes }
}

// Whether a patch would change lot, though some lot has enough for all of it.
fn Sharing.might_mend(self, wishes: Wishes, patch: Patch) -> Bool {
  need = patch.unbegun(@estimate).sum(id => @need(id))
  patch.lots_with(@estimate, wishes).size > 1
    and not patch.is_spoiled(@estimate)
    and @spare.any((_, length) => length >= need)
}

fn Sharing.only(self, is_in: fn(Size) -> Bool) -> Sharing {
  Sharing {
    ..self,
    found: @found.filter(patch => is_in(@rank(patch.motifs[0]))),
    unbegun: @unbegun.filter(id => is_in(@rank(id))),
  }
}

// For each commission in its turn, whether it would be short. One that has a stranded motif is
// short anyway, and so is no reason to split an earlier patch. That's left aside for the ranks up
// to `after`, which keep their turn.
fn Sharing.shortfalls(self, wishes: Wishes, after: Int = -1) -> List<Bool> {
  waiting = @unbegun.filter(id => not wishes.has(id))
  short = Set.of((waiting + @stranded.filter(id => @rank(id) > after)).map(id => @rank(id)))
  List.filled_by(@diary.commissions.size, turn => short.has(turn))
}

fn Sharing.search_lots(self, allotted: Allotment, known_fits: [Wishes]) -> Wishes {
  supplies = allotted.rooms.map((lot, room) => Supply { lot, shade: @diary.lots[lot].shade, room })

  // A motif that's tied to a lot is as good as stitched in it.
  stitched = @diary.motifs.filter_map((id, motif) => {
    if motif.color != @color or not @diary.is_wanted(motif) { return none }
    lot = @estimate.tally.progress.lot(id) else try allotted.tied.get(id)
    Stitched { rank: @rank(id), spot: motif.spot, lot }
  })

  jobs = allotted.parcels.map(parcel => Job {
    rank: @rank(parcel.motifs[0]),
    spots: parcel.motifs.map(id => @diary.motifs[id].spot),
    need: parcel.need,
  })

  order = List.filled_by(jobs.size, at => at).sorted_by(at => (jobs[at].rank, -jobs[at].need))
  chosen = search.choose_lots(
    order.map(at => jobs[at]),
    stitched,
    supplies,
    known_fits: known_fits.map(fit => order.map(at => {
      lot = try fit.get(allotted.parcels[at].motifs[0])
      supplies.find_where(supply => supply.lot == lot)
    })),
  )

  var wishes = copy allotted.tied
  for turn, choice in chosen {
    lot = choice else continue
    for id in allotted.parcels[order[turn]].motifs { wishes[id] = lot }
  }

  wishes
}
