// What a log says, read straight from its entries. The claims on `tally` and `forecast` are written
// in these terms, so keep them apart from the code that they check. None of this runs.
import ./diary { Diary, Entry, Event, Skein }
import ./units { LotId, MotifId, SkeinId, Stitch, StitchCount }

spec fn made(entries: [Entry], motif: MotifId) -> Int {
  entries.sum(entry => made_by(entry.event, motif))
}

pub spec fn unpicked(entries: [Entry], motif: MotifId) -> Int {
  claim result >= 0

  entries.sum(entry => unpicked_by(entry.event, motif))
}

spec fn made_by(event: Event, motif: MotifId) -> Int {
  if event is :stitched(on, _, count, ..) and on == motif { count } else { 0 }
}

spec fn unpicked_by(event: Event, motif: MotifId) -> Int {
  if event is :unpicked(from, count) and from == motif { count } else { 0 }
}

pub spec fn on_cloth(entries: [Entry], motif: MotifId) -> Int {
  made(entries, motif) - unpicked(entries, motif)
}

// The lot that a motif was last stitched in.
pub spec fn last_lot(skeins: Map<SkeinId, Skein>, entries: [Entry], motif: MotifId) -> LotId? {
  last = entries.last() else return none
  if last.event is :stitched(on, skein, ..) and on == motif { return skeins.get(skein)?.lot }
  last_lot(skeins, entries[..entries.size - 1], motif)
}

// Whether it has been stitched in two lots since it was last bare.
pub spec fn is_mixed(skeins: Map<SkeinId, Skein>, entries: [Entry], motif: MotifId) -> Bool {
  last = entries.last() else return false
  earlier = entries[..entries.size - 1]
  if on_cloth(earlier, motif) <= 0 or on_cloth(entries, motif) <= 0 { return false }
  is_mixed(skeins, earlier, motif)
    or (last.event is :stitched(on, skein, ..)
      and on == motif
      and last_lot(skeins, earlier, motif) != skeins.get(skein)?.lot)
}

// Whether an entry's stitches or unpicking can have happened, between the entries around it.
pub spec fn fits_its_motif(diary: Diary, earlier: [Entry], event: Event, later: [Entry]) -> Bool {
  match event {
    :stitched(id, skein_id, count, ..) => {
      motif = diary.motifs.get(id) else return false
      skein = diary.skeins.get(skein_id) else return false
      done = on_cloth(earlier, id)
      diary.lots.get(skein.lot)?.color == motif.color
        and done + count - unpicked(later, id) <= motif.stitches
        and done + count <= 1_000_000
    }
    :unpicked(id, count) => count <= on_cloth(earlier, id)
    :opened(_) | :measured(_, _, _) => true
  }
}

pub spec fn fits_the_motifs(diary: Diary) -> Bool {
  every at, entry in diary.entries {
    fits_its_motif(diary, diary.entries[..at], entry.event, diary.entries[at + 1..])
  }
}

// A skein's length when it was opened or last measured. This is none while it's sealed.
pub spec fn known_length(skeins: Map<SkeinId, Skein>, entries: [Entry], skein: SkeinId) -> Int? {
  last = entries.last() else return none
  match last.event {
    :opened(it) if it == skein => Int(try skeins.get(skein)?.length)
    :measured(it, left, _) if it == skein => Int(left)
    else => known_length(skeins, entries[..entries.size - 1], skein)
  }
}

// The stitches of one kind that have come from it since then, counting one for each strand.
pub spec fn work_since(entries: [Entry], skein: SkeinId, kind: Stitch) -> Int {
  claim result >= 0

  last = entries.last() else return 0
  earlier = work_since(entries[..entries.size - 1], skein, kind)
  match last.event {
    :opened(it) | :measured(it, ..) if it == skein => 0
    :stitched(_, it, count, stitch, strands) if it == skein and stitch == kind =>
      earlier + count * strands
    else => earlier
  }
}

// A skein is opened once, is used only until it's used up, and never grows.
pub spec fn fits_its_skein(skeins: Map<SkeinId, Skein>, earlier: [Entry], event: Event) -> Bool {
  match event {
    :stitched(_, skein, ..) => known_length(skeins, earlier, skein) is some(known) and known > 0
    :unpicked(_, _) => true
    :opened(skein) => skeins.has(skein) and known_length(skeins, earlier, skein) is none
    :measured(skein, left, _) =>
      known_length(skeins, earlier, skein) is some(known) and known > 0 and left <= known
  }
}

pub spec fn fits_the_skeins(skeins: Map<SkeinId, Skein>, entries: [Entry]) -> Bool {
  every at, entry in entries { fits_its_skein(skeins, entries[..at], entry.event) }
}

// Whether all that a diary tells can have happened.
pub spec fn is_possible(diary: Diary) -> Bool {
  (every _, lot in diary.lots { diary.colors.has(lot.color) })
    and (every _, skein in diary.skeins { diary.lots.has(skein.lot) })
    and (every _, motif in diary.motifs {
      diary.colors.has(motif.color) and diary.commissions.has(motif.commission)
    })
    and fits_the_motifs(diary)
    and (every motif: MotifId { not is_mixed(diary.skeins, diary.entries, motif) })
    and fits_the_skeins(diary.skeins, diary.entries)
}

// Whether the motif has had some stitches on the cloth ever since this entry.
pub spec fn is_never_bare(entries: [Entry], motif: MotifId, at: Size) -> Bool {
  every end in at + 1..=entries.size { on_cloth(entries[..end], motif) > 0 }
}

// Whether this entry has stitches on the motif, and no later one has.
pub spec fn is_latest_stitching(entries: [Entry], motif: MotifId, at: Size) -> Bool {
  every other in at..entries.size { (made_by(entries[other].event, motif) > 0) == (other == at) }
}

// Whether `after` is `before` with one more entry, which has this event.
pub spec fn logs(before: Diary, event: Event, after: Diary) -> Bool {
  after.entries.last() is some(last)
    and last.event == event
    and identical(after.entries[..after.entries.size - 1], before.entries)
    and identical(before, Diary { ..after, entries: before.entries })
}

// Whether all that differs is the lots, and which one each skein is of.
pub spec fn differ_only_in_lots(before: Diary, after: Diary) -> Bool {
  identical(before, Diary { ..after, lots: before.lots, skeins: before.skeins })
    and have_same_lengths(before.skeins, after.skeins)
}

pub spec fn have_same_lengths(before: Map<SkeinId, Skein>, after: Map<SkeinId, Skein>) -> Bool {
  every id: SkeinId { after.get(id)?.length == before.get(id)?.length }
}

// The rest is what follows for any log that can have happened.

pub proof fn stays_within_its_motif(diary: Diary, end: Size) {
  require end <= diary.entries.size
  claim if fits_the_motifs(diary) {
    every id, motif in diary.motifs {
      on_cloth(diary.entries[..end], id) - unpicked(diary.entries[end..], id) <= motif.stitches
    }
  }

  if end > 0 { stays_within_its_motif(diary, end - 1) }
}

pub proof fn stays_in_one_lot(diary: Diary, end: Size) {
  require end <= diary.entries.size
  claim if fits_the_motifs(diary) {
    every at in 0..end {
      if diary.entries[at].event is :stitched(motif, skein, ..)
          and is_never_bare(diary.entries, motif, at)
          and not is_mixed(diary.skeins, diary.entries[..end], motif) {
        last_lot(diary.skeins, diary.entries[..end], motif) == diary.skeins.get(skein)?.lot
      }
    }
  }

  if end > 0 { stays_in_one_lot(diary, end - 1) }
}

pub proof fn latest_stitching_has_the_lot(
  skeins: Map<SkeinId, Skein>,
  entries: [Entry],
  motif: MotifId,
) {
  claim every at, entry in entries {
    if is_latest_stitching(entries, motif, at) and entry.event.skein() is some(skein) {
      last_lot(skeins, entries, motif) == skeins.get(skein)?.lot
    }
  }

  if entries.size > 0 {
    latest_stitching_has_the_lot(skeins, entries[..entries.size - 1], motif)
  }
}

pub proof fn unpicking_lowers_one_count(
  before: Diary,
  motif: MotifId,
  count: StitchCount,
  after: Diary,
) {
  require logs(before, :unpicked(motif, count), after)
  claim every id: MotifId {
    on_cloth(after.entries, id)
      == on_cloth(before.entries, id) - if id == motif { count } else { 0 }
  }
}

// An unpicking is accepted unless it takes out more than is on the cloth.
pub proof fn unpicking_is_accepted(
  before: Diary,
  motif: MotifId,
  count: StitchCount,
  after: Diary,
) {
  require logs(before, :unpicked(motif, count), after) and is_possible(before)
  claim is_possible(after) == (count <= on_cloth(before.entries, motif))

  last = after.entries[before.entries.size]
  prove every at, entry in before.entries {
    fits_its_motif(after, after.entries[..at], after.entries[at].event, after.entries[at + 1..])
      and fits_its_skein(after.skeins, after.entries[..at], after.entries[at].event)
  } by {
    prove identical(after.entries[at], entry)
    prove identical(after.entries[at + 1..], before.entries[at + 1..] + [last])
  }
}

pub proof fn never_grows(skeins: Map<SkeinId, Skein>, entries: [Entry], skein: SkeinId) {
  require fits_the_skeins(skeins, entries)
  claim if known_length(skeins, entries, skein) is some(known) {
    skeins.has(skein) and known <= skeins[skein].length
  }

  if entries.size > 0 { never_grows(skeins, entries[..entries.size - 1], skein) }
}
