// Writing a new entry, which is when stitches are held against what their skein has left. Entries
// that are already in a diary never are.
import time
import ./diary { Diary, Event }
import ./edits
import ./estimate { Estimate }
import ./history
import ./refusal { Refusal }
import ./tally { Tally }
import ./units { SkeinId, Stitch, Strands }

// `is_confirmed` is whether she has said that the stitches all came from their skein.
pub fn log(edit diary: Diary, day: time.Date, event: Event, note: Str, is_confirmed: Bool) {
  claim if succeeds { history.logs(old diary, event, diary) }

  // No stitches are logged beyond what their skein has left, unless she has said so.
  claim if succeeds and event is :stitched(_, skein, count, stitch, strands) {
    is_confirmed or has_thread_for(old diary, skein, count, stitch, strands)
  }

  // She's asked only about an entry that would otherwise be taken, and is told the most that fit.
  claim if fails :beyond_skein(share) {
    not is_confirmed
      and history.is_possible(diary)
      and event is :stitched(_, skein, count, stitch, strands)
      and 0 <= share < count
      and (share == 0 or has_thread_for(old diary, skein, share, stitch, strands))
      and not has_thread_for(old diary, skein, share + 1, stitch, strands)
  }

  // Nothing else that can have happened is held back.
  claim if history.is_possible(old diary) and history.is_possible(diary) {
    succeeds or fails :beyond_skein(_)
  }

  before = Estimate.of(diary)
  edits.log(edit diary, day, event, note: note)
  :stitched(_, skein, count, stitch, strands) = event else return
  share = before.stitches_left_in(skein, stitch, strands)
  prove if before.tally.usage.opened.get(skein) is some(opened) {
    before.rates.micrometers_of(opened.since) == Stitch.all.sum(
      kind => history.work_since((old diary).entries, skein, kind) * before.rates.of(kind).rate
    )
  }

  if count <= share or is_confirmed { return }

  // Any other reason to refuse it comes first.
  _ = Tally.of(diary)
  fail Refusal.beyond_skein(share)
}

// This is in micrometers, so an exact fit isn't lost to rounding. Under a millimeter is "0 m".
spec fn has_thread_for(
  diary: Diary,
  skein: SkeinId,
  count: Int,
  stitch: Stitch,
  strands: Strands,
) -> Bool {
  known = history.known_length(diary.skeins, diary.entries, skein) else return false
  Estimate.of(diary) returns estimate
    and max(1000, count * strands * estimate.rates.of(stitch).rate) + Stitch.all.sum(
      kind => history.work_since(diary.entries, skein, kind) * estimate.rates.of(kind).rate
    ) <= known * 1000
}
