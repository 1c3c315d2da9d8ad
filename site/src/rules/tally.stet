// Plays the diary's entries in order, to find where the motifs and the skeins stand.
import ./diary { Diary, Entry, Event, Skein }
import ./history { on_cloth, unpicked }
import ./progress { Progress }
import ./refusal { Refusal }
import ./units { MotifId, SkeinId, Stitch, StitchCount }
import ./usage { Usage }

pub type Tally { pub readonly progress: Progress, pub readonly usage: Usage }

// Fails if the diary tells of something that can't have happened.
pub fn Tally.of(diary: Diary) -> Tally {
  claim succeeds == history.is_possible(diary)

  // Stitches that are already in a diary stand, even if they took more than their skein had.
  claim never fails :beyond_skein(_)

  // A motif's count is all the stitches that were logged on it, less all that were unpicked.
  claim if succeeds {
    every motif: MotifId {
      result.progress.done(motif) == on_cloth(diary.entries, motif)
    }
  }

  // It's never more than the motif has.
  claim if succeeds {
    every id, motif in diary.motifs { result.progress.done(id) <= motif.stitches }
  }

  // A motif's lot is that of every stitch that has been logged on it since it was last bare.
  claim if succeeds {
    every at, entry in diary.entries {
      if entry.event is :stitched(motif, skein, ..)
          and history.is_never_bare(diary.entries, motif, at) {
        result.progress.lot(motif) == diary.skeins.get(skein)?.lot
      }
    }
  }

  claim if succeeds { follows(result.progress, diary, diary.entries) }
  claim if succeeds { usage_follows(result.usage, diary.skeins, diary.entries) }

  if not diary.is_whole() { fail Refusal.missing }
  proof history.stays_within_its_motif(diary, diary.entries.size)
  proof history.stays_in_one_lot(diary, diary.entries.size)
  progress = progress_of(diary)

  // A skein's lot may be changed after the fact, so a motif may have been in two until it was
  // unpicked.
  if not progress.mixed.is_empty() { fail Refusal.mixes_lots(progress.mixed) }
  Tally { progress, usage: usage_of(diary.skeins, diary.entries) }
}

fn progress_of(diary: Diary) -> Progress {
  claim succeeds == history.fits_the_motifs(diary)
  claim never fails :beyond_skein(_)
  claim if succeeds { follows(result, diary, diary.entries) }
  claim if succeeds { knows_the_mixed(result, diary, diary.entries) }

  var progress = Progress(), to_unpick = Map<MotifId, Int>()
  for at, entry in diary.entries {
    invariant every motif: MotifId {
      (to_unpick.get(motif) else 0) == unpicked(diary.entries[..at], motif)
    }

    if entry.event is :unpicked(motif, count) { to_unpick.get_or_insert(motif, 0) += count }
  }

  for at, entry in diary.entries {
    invariant every motif: MotifId {
      (to_unpick.get(motif) else 0) == unpicked(diary.entries[at..], motif)
    }

    invariant follows(progress, diary, diary.entries[..at])
    invariant knows_the_mixed(progress, diary, diary.entries[..at])
    invariant every earlier in 0..at {
      history.fits_its_motif(
        diary,
        diary.entries[..earlier],
        diary.entries[earlier].event,
        diary.entries[earlier + 1..],
      )
    }

    if entry.event is :unpicked(motif, count) { to_unpick[motif] -= count }
    record_progress(edit progress, diary, entry.event, to_unpick)
  }

  progress
}

// Each motif has the count that the log gives it, and the lot that it was last stitched in.
pub spec fn follows(progress: Progress, diary: Diary, entries: [Entry]) -> Bool {
  every motif: MotifId {
    progress.done(motif) == on_cloth(entries, motif)
      and (progress.done(motif) == 0
        or progress.lot(motif) == history.last_lot(diary.skeins, entries, motif))
  }
}

spec fn knows_the_mixed(progress: Progress, diary: Diary, entries: [Entry]) -> Bool {
  every motif: MotifId {
    progress.mixed.has(motif) == history.is_mixed(diary.skeins, entries, motif)
  }
}

// `to_unpick` is what later entries take out of each motif.
fn record_progress(
  edit progress: Progress,
  diary: Diary,
  event: Event,
  to_unpick: Map<MotifId, Int>,
) {
  // Unpicked stitches reduce progress.
  claim if event is :unpicked(motif, count) {
    succeeds == (count <= old progress.done(motif))
      and (fails or progress.done(motif) == old progress.done(motif) - count)
  }

  // Stitches from a skein of another lot than the motif's never go unnoticed.
  claim if succeeds and event is :stitched(motif, skein, ..) {
    progress.lot(motif) == diary.skeins[skein].lot
      and (old progress.lot(motif) is none
        or old progress.lot(motif) == diary.skeins[skein].lot
        or progress.mixed.has(motif))
  }

  match event {
    :stitched(motif_id, skein_id, count, ..) => {
      motif = diary.motifs.get(motif_id) else fail Refusal.missing
      skein = diary.skeins.get(skein_id) else fail Refusal.missing
      if diary.lots.get(skein.lot)?.color != motif.color { fail Refusal.wrong_color }

      // A motif may have been unpicked and then made smaller, so only stitches that stay must fit.
      room = min(motif.stitches + (to_unpick.get(motif_id) else 0), units.max_stitches)
      progress.stitch(motif_id, count, skein.lot, room)
    }
    :unpicked(motif, count) => progress.unpick(motif, count)
    :opened(_) | :measured(_, _, _) => {}
  }
}

// This isn't given the motifs, since they can be edited after their thread is spent.
fn usage_of(skeins: Map<SkeinId, Skein>, entries: [Entry]) -> Usage {
  claim succeeds == history.fits_the_skeins(skeins, entries)
  claim never fails :beyond_skein(_)
  claim if succeeds { usage_follows(result, skeins, entries) }

  var usage = Usage()
  for at, entry in entries {
    invariant usage_follows(usage, skeins, entries[..at])
    invariant every earlier in 0..at {
      history.fits_its_skein(skeins, entries[..earlier], entries[earlier].event)
    }

    record_usage(edit usage, skeins, entry.event)
  }

  usage
}

// Each skein has its last known length, and all of the work that has come from it since.
pub spec fn usage_follows(usage: Usage, skeins: Map<SkeinId, Skein>, entries: [Entry]) -> Bool {
  every skein: SkeinId {
    match usage.opened.get(skein) {
      none => history.known_length(skeins, entries, skein) is none
      some(opened) => history.known_length(skeins, entries, skein) == Int(opened.known)
        and every kind: Stitch {
          (opened.since.get(kind) else 0) == history.work_since(entries, skein, kind)
        }
    }
  }
}

fn record_usage(edit usage: Usage, skeins: Map<SkeinId, Skein>, event: Event) {
  // Unpicked stitches return no thread.
  claim if event is :unpicked(_, _) { succeeds and identical(usage, old usage) }

  match event {
    :stitched(_, skein, count, stitch, strands) => usage.spend(skein, stitch, count * strands)
    :unpicked(_, _) => {}
    :opened(skein) => usage.open(skein, skeins.get(skein)?.length else fail Refusal.missing)
    :measured(skein, left, teaches) => usage.measure(skein, left, teaches)
  }
}

pub proof fn unpicking_spends_nothing(
  before: Diary,
  motif: MotifId,
  count: StitchCount,
  after: Diary,
) {
  require history.logs(before, :unpicked(motif, count), after)
  claim if Tally.of(before) returns was and Tally.of(after) returns now {
    identical(now.usage, was.usage)
  }

  replays_alike(before.skeins, before.entries, after.entries)
}

proof fn replays_alike(skeins: Map<SkeinId, Skein>, before: [Entry], after: [Entry]) {
  require after.size == before.size + 1 and identical(after[..before.size], before)
  require after[before.size].event is :unpicked(_, _)
  claim if usage_of(skeins, before) returns was and usage_of(skeins, after) returns now {
    identical(now, was)
  }

  if usage_of(skeins, before) returns _ and usage_of(skeins, after) returns _ {
    prove every at in 0..=before.size {
      identical(
        usage_of.given(skeins, before).after(at).usage,
        usage_of.given(skeins, after).after(at).usage,
      )
    }
  }
}

pub proof fn lots_spend_nothing(before: Diary, after: Diary) {
  require history.differ_only_in_lots(before, after)
  claim if Tally.of(before) returns was and Tally.of(after) returns now {
    identical(now.usage, was.usage)
  }

  replays_alike_in_any_lots(before.skeins, after.skeins, before.entries)
}

proof fn replays_alike_in_any_lots(
  before: Map<SkeinId, Skein>,
  after: Map<SkeinId, Skein>,
  entries: [Entry],
) {
  require history.have_same_lengths(before, after)
  claim if usage_of(before, entries) returns was and usage_of(after, entries) returns now {
    identical(now, was)
  }

  if usage_of(before, entries) returns _ and usage_of(after, entries) returns _ {
    prove every at in 0..=entries.size {
      identical(
        usage_of.given(before, entries).after(at).usage,
        usage_of.given(after, entries).after(at).usage,
      )
    }
  }
}
