// Writing a new entry: which skein its stitches are likely to be from, and whether that has the
// thread for them.
import time
import ./diary { Diary, Event }
import ./edits
import ./estimate { Estimate }
import ./forecast { Forecast }
import ./history
import ./refusal { Refusal }
import ./tally { Tally }
import ./units { MotifId, SkeinId, Stitch, Strands }

// The skein that's offered for a motif's next stitches. It's never one from outside the plan.
pub fn starting_skein(forecast: Forecast, motif: MotifId) -> SkeinId? {
  require forecast.diary.motifs.has(motif)

  spec entries = forecast.diary.entries
  spec skeins = forecast.skeins_of(forecast.diary.motifs[motif].color, :open)

  // While the motif has stitches on the cloth, it's the skein of the latest, if that's still open.
  claim every at, entry in entries {
    if history.is_latest_stitching(entries, motif, at)
        and history.on_cloth(entries, motif) > 0
        and entry.event.skein() is some(skein)
        and skeins.has(skein) {
      result == skein
    }
  }

  // It's always an open skein of the motif's lot, and there's one to offer unless none is open.
  spec lot = forecast.standing(motif).lot()
  claim match result {
    some(skein) => skeins.has(skein) and forecast.diary.skeins[skein].lot == lot
    none => every skein in skeins { forecast.diary.skeins[skein].lot != lot }
  }

  proof history.latest_stitching_has_the_lot(forecast.diary.skeins, entries, motif)
  open = forecast.skeins_of(forecast.diary.motifs[motif].color, :open)
  latest =
    forecast.diary.entries.last_where(entry => entry.event is :stitched(on, ..) and on == motif)
  if forecast.done(motif) > 0 and latest?.event.skein() is some(skein) and open.has(skein) {
    return skein
  }

  open.first_where(it => forecast.lot_of(it) == forecast.standing(motif).lot())
}

// `is_confirmed` is whether she has said that the stitches all came from their skein.
pub fn log(edit diary: Diary, day: time.Date, event: Event, note: Str, is_confirmed: Bool) {
  claim if succeeds { history.logs(old diary, event, diary) }

  // No stitches are logged beyond what their skein has left, unless she has said so.
  claim if succeeds and event is :stitched(_, skein, count, stitch, strands) {
    is_confirmed or has_thread_for(old diary, skein, count, stitch, strands)
  }

  // She's asked only about an entry that would otherwise be taken, and is told the most that fit.
  claim if fails :beyond_skein(share) {
    not is_confirmed
      and history.is_possible(diary)
      and event is :stitched(_, skein, count, stitch, strands)
      and 0 <= share < count
      and (share == 0 or has_thread_for(old diary, skein, share, stitch, strands))
      and not has_thread_for(old diary, skein, share + 1, stitch, strands)
  }

  // Nothing else that can have happened is held back.
  claim if history.is_possible(old diary) and history.is_possible(diary) {
    succeeds or fails :beyond_skein(_)
  }

  before = Estimate.of(diary)
  edits.log(edit diary, day, event, note: note)
  :stitched(_, skein, count, stitch, strands) = event else return
  share = before.stitches_left_in(skein, stitch, strands)
  proof share_is_what_fits(old diary, before, skein, stitch, strands)
  if count <= share or is_confirmed { return }

  // Any other reason to refuse it comes first.
  _ = Tally.of(diary)
  fail Refusal.beyond_skein(share)
}

// This is in micrometers, so an exact fit isn't lost to rounding. Under a millimeter is "0 m".
spec fn has_thread_for(
  diary: Diary,
  skein: SkeinId,
  count: Int,
  stitch: Stitch,
  strands: Strands,
) -> Bool {
  known = history.known_length(diary.skeins, diary.entries, skein) else return false
  Estimate.of(diary) returns estimate
    and max(1000, count * strands * estimate.rates.of(stitch).rate) + Stitch.all.sum(
      kind => history.work_since(diary.entries, skein, kind) * estimate.rates.of(kind).rate
    ) <= known * 1000
}

proof fn share_is_what_fits(
  diary: Diary,
  estimate: Estimate,
  skein: SkeinId,
  stitch: Stitch,
  strands: Strands,
) {
  require Estimate.of(diary) returns it and identical(estimate, it)
  require tally.usage_follows(estimate.tally.usage, diary.skeins, diary.entries)
  claim every count: Int {
    count < 1
      or has_thread_for(diary, skein, count, stitch, strands)
        == (count <= estimate.stitches_left_in(skein, stitch, strands))
  }

  prove if estimate.tally.usage.opened.get(skein) is some(opened) {
    estimate.rates.micrometers_of(opened.since) == Stitch.all.sum(
      kind => history.work_since(diary.entries, skein, kind) * estimate.rates.of(kind).rate
    )
  }
}
