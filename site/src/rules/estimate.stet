// Turns the log into lengths: what each motif still needs, and what each skein has left.
import ./diary { Diary, Motif, Skein }
import ./rates { Rates }
import ./tally { Tally }
import ./units { Length, MotifId, SkeinId, Stitch, Strands }

// An estimate can be wrong, and running out in the middle of a motif costs more than a leftover.
pub const spare_percent = 10

// One bad evening early on shouldn't double every order.
pub const max_redo_percent = 25

// `redo_percent` is the share of her stitches that she has unpicked.
pub type Estimate {
  pub readonly tally: Tally,
  pub readonly rates: Rates,
  pub readonly redo_percent: Size,
}
  claim @redo_percent <= 25

pub fn Estimate.of(diary: Diary) -> Estimate {
  tally = Tally.of(diary)
  stitched = diary.entries.sum(entry => entry.event.stitches_made())
  unpicked = diary.entries.sum(entry => entry.event.stitches_unpicked())
  redo_percent = if stitched == 0 { 0 } else { min(unpicked * 100 / stitched, max_redo_percent) }
  Estimate { rates: rates.learn(tally.usage.samples), tally, redo_percent }
}

pub fn Estimate.left(self, id: SkeinId, skein: Skein) -> Length {
  @tally.usage.left(id, skein.length, @rates)
}

// How many more such stitches an open skein has thread for, with nothing to spare. One that shows
// as 0 m has thread for none.
pub fn Estimate.stitches_left_in(self, id: SkeinId, stitch: Stitch, strands: Strands) -> Int {
  opened = @tally.usage.opened.get(id) else return 0
  micrometers = opened.known * 1000 - @rates.micrometers_of(opened.since)
  if micrometers < 1000 { 0 } else { micrometers / (strands * @rates.of(stitch).rate) }
}

pub fn Estimate.stitches_to_do(self, id: MotifId, motif: Motif) -> Size {
  motif.stitches - @tally.progress.done(id)
}

// The millimeters to set aside for the rest of a motif.
pub fn Estimate.need(self, id: MotifId, motif: Motif) -> Size {
  spec to_do = motif.stitches - @tally.progress.done(id)
  spec taken = to_do * motif.strands * @rates.of(motif.stitch).rate

  // The plan never counts on less thread than the stitches themselves take.
  claim result * 1000 >= taken

  // It holds from 10% to 35% more than that, rounded up to a millimeter.
  claim taken * 110 <= result * 100_000 < taken * 135 + 100_000

  micrometers = @stitches_to_do(id, motif) * motif.strands * @rates.of(motif.stitch).rate
  (micrometers * (100 + spare_percent + @redo_percent)).ceil_div(100_000)
}

// What a skein has left, and what has been learned, follow from the log and the skeins alone. So
// however the motifs are changed, no thread comes back and no lesson moves.
pub proof fn only_the_log_spends_and_teaches(before: Diary, after: Diary) {
  require identical(after.entries, before.entries) and identical(after.skeins, before.skeins)
  claim if Estimate.of(before) returns was and Estimate.of(after) returns now {
    identical(now.rates, was.rates)
      and now.redo_percent == was.redo_percent
      and every id, skein in before.skeins { now.left(id, skein) == was.left(id, skein) }
  }
}
