// Proposes a lot for each unbegun motif of one color, by README.md's rules for which patches stay
// whole. `plan` keeps its own rules whatever is proposed.
import ./allotment { Fit }
import ./counting { Counted }
import ./packing
import ./patches { Patch }
import ./sharing { Sharing, Wishes }
import ./shortfalls { Shortfalls }
import ./units { MotifId }

pub fn find_wishes(sharing: Sharing) -> Wishes {
  // If the box has the thread for it, every patch stays whole that isn't spoiled or passed over.
  whole = sharing.allot(sharing.patches)
  if whole.fit() is some(fit) { return sharing.best_lots(whole, known_fits: [fit]) }

  counted = counting.count(sharing, whole.spoiled)
  wishes = keep_counted_patches_whole(sharing, counted)
  plan_earlier_commissions_first(sharing, counted, wishes) else wishes
}

// A counted patch stays whole, unless splitting it covers all of a commission. What splitting can
// cover is found by planning each motif singly.
fn keep_counted_patches_whole(sharing: Sharing, counted: Counted) -> Wishes {
  singly = sharing.best_lots(sharing.allot([], motifs: sharing.unbegun))
  split = counted.patches.filter(patch => not sharing.is_whole(patch, singly))
  if split.is_empty() { return singly }
  cover = Cover(sharing, singly, sharing.rank_of(split[0]))
  split_none(sharing, counted, cover)
    else split_only_to_cover(sharing, counted, cover, split)
    else singly
}

// What's covered by a plan that splits counted patches. Another plan has to match that, to be used
// in its place.
type Cover {
  shortfalls: Shortfalls,
  short_anyway: List<MotifId>,  // The stranded motifs that `shortfalls` allows for.
  motifs: Set<MotifId>,         // While these have thread, each covered commission stays covered.
}

// `first_split` is the rank of the earliest commission that has a patch split. A later one with a
// stranded motif is short anyway, and so is no reason for that. But a patch is split to cover the
// unbegun motifs of its own commission or an earlier one, whatever is stranded there.
fn Cover.new(sharing: Sharing, wishes: Wishes, first_split: Size) -> Cover {
  short_anyway = sharing.stranded.filter(id => sharing.rank(id) > first_split)
  shortfalls = Shortfalls(sharing, wishes, short_anyway)
  last_covered =
    sharing.unbegun.map(id => sharing.rank(id)).filter(rank => not shortfalls.is_short(rank)).max()
  motifs = wishes.keys().filter(id => last_covered is some(last) and sharing.rank(id) <= last)
  Cover { shortfalls, short_anyway, motifs: Set.of(motifs) }
}

fn Cover.is_matched_by(self, sharing: Sharing, wishes: Wishes) -> Bool {
  Shortfalls(sharing, wishes, @short_anyway).are_no_worse_than(@shortfalls)
}

// The plan with every counted patch whole, if that covers as much.
fn split_none(sharing: Sharing, counted: Counted, cover: Cover) -> Wishes? {
  motifs = sharing.unbegun.filter(id => not counted.left_out.has(id))
  to_cover = motifs.filter(id => counted.loose.has(id) or cover.motifs.has(id))
  var fits: List<Fit> = [counted.fit]
  if sharing.allot(counted.patches, motifs: to_cover).fit() is some(fit) { fits.push(fit) }
  wishes = sharing.best_lots(sharing.allot(counted.patches, motifs: motifs), known_fits: fits)
  if cover.is_matched_by(sharing, wishes) { wishes } else { none }
}

// Some counted patch has to be split, but maybe not all of `split`. Each of those is made whole
// again, the earliest first, if the motifs that have to be covered still fit beside it.
fn split_only_to_cover(
  sharing: Sharing,
  counted: Counted,
  cover: Cover,
  split: [Patch],
) -> Wishes? {
  to_cover = sharing.unbegun.filter(id => cover.motifs.has(id))
  var kept = counted.patches.filter(patch => not split.has(patch)), last_fit: Fit? = none
  for patch in split {
    kept.push(patch)
    if sharing.allot(kept, motifs: to_cover).fit() is some(fit) {
      last_fit = fit
    } else {
      kept.pop()
    }
  }

  fit = try last_fit
  motifs = sharing.unbegun.filter(id => cover.motifs.has(id) or not counted.left_out.has(id))
  wishes = sharing.best_lots(sharing.allot(kept, motifs: motifs), known_fits: [fit])
  are_whole = kept.all(patch => sharing.is_whole(patch, wishes))
  if are_whole and cover.is_matched_by(sharing, wishes) { wishes } else { none }
}

// A later commission that's short anyway splits no patch, even one that isn't counted. If `wishes`
// split one that would be whole without it, the earlier commissions are planned first, and it gets
// what they leave.
fn plan_earlier_commissions_first(sharing: Sharing, counted: Counted, wishes: Wishes) -> Wishes? {
  shortfalls = Shortfalls(sharing, wishes, sharing.stranded)
  last_short =
    try sharing.unbegun.map(id => sharing.rank(id)).filter(rank => shortfalls.is_short(rank)).max()
  split = sharing.patches.filter(
    patch => sharing.rank_of(patch) < last_short and sharing.is_split_by_choice(patch, wishes)
  )

  // The earlier commissions are those that are counted, and all up to the last with such a patch.
  last_split = try split.map(patch => sharing.rank_of(patch)).max()
  first_later = max(last_split + 1, counted.commissions)
  if first_later > last_short or has_too_many_patches(sharing, first_later) { return none }

  without = find_wishes(sharing.only(rank => rank < first_later or not shortfalls.is_short(rank)))
  if not split.any(patch => sharing.is_whole(patch, without)) { return none }
  replanned = give_the_rest_to_later(sharing, without, first_later)
  if Shortfalls(sharing, replanned, sharing.stranded).are_no_worse_than(shortfalls) {
    replanned
  } else {
    none
  }
}

// Whether the commissions before this rank are past the limit on patches that have a motif to
// begin.
fn has_too_many_patches(sharing: Sharing, first_later: Size) -> Bool {
  earlier = sharing.patches.filter(patch => sharing.rank_of(patch) < first_later)
  earlier.count(patch => not sharing.unbegun_in(patch).is_empty()) > packing.exact_items
}

// Keeps the earlier commissions' wishes, and plans the later ones with the thread that those leave.
fn give_the_rest_to_later(sharing: Sharing, wishes: Wishes, first_later: Size) -> Wishes {
  var kept = wishes.filter((id, _) => sharing.rank(id) < first_later)
  var later = sharing.only(rank => rank >= first_later)
  later.set_aside(kept)
  for id, lot in find_wishes(later) { kept[id] = lot }
  kept
}
