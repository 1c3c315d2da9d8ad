import ./fixtures { begun_rose, january, one_rose, rose, skein_a }
import ./units { StitchCount }

fn log_unasked(diary: Diary, count: StitchCount, stitch: Stitch, strands: Strands) {
  var changed = copy diary
  changed.motifs[rose].stitches = 1_000_000
  log(edit changed, january(5), :stitched(rose, skein_a, count, stitch, strands), "", false)
}

test "an exact fit isn't queried, though the entries don't come to whole millimeters" {
  var diary = one_rose()
  edits.log(edit diary, january(1), :opened(skein_a))

  // Each of these stitches takes 1.6 mm, so the skein has 5,000.
  edits.log(edit diary, january(1), :stitched(rose, skein_a, 1, :back, 1))
  log_unasked(diary, 4999, :back, 1)
  expect log_unasked(diary, 5000, :back, 1) fails :beyond_skein(4999)
}

test "a skein's share goes by what has been learned, and by the entry's stitch and strands" {
  var diary = begun_rose()
  edits.log(edit diary, january(2), :unpicked(rose, 50))
  edits.log(edit diary, january(2), :measured(skein_a, 6000, true))

  // A strand of satin is now 7.5 mm, and one of stem is still 2 mm.
  (stitch, strands, share) = each((Stitch.satin, 2, 400), (:satin, 3, 266), (:stem, 2, 1500))
  log_unasked(diary, share, stitch, strands)
  expect log_unasked(diary, share + 1, stitch, strands) fails :beyond_skein(share)
}

test "a skein at 0 m is queried, however little a stitch has been found to take" {
  var diary = one_rose()
  diary.motifs[rose].stitches = 10_000
  edits.log(edit diary, january(1), :opened(skein_a))
  edits.log(edit diary, january(1), :stitched(rose, skein_a, 5000, :back, 2))
  edits.log(edit diary, january(2), :measured(skein_a, 7990, true))
  edits.log(edit diary, january(2), :measured(skein_a, 1, false))
  edits.log(edit diary, january(3), :stitched(rose, skein_a, 1, :back, 1))
  expect Estimate.of(diary).left(skein_a, diary.skeins[skein_a]) == 0
  expect log_unasked(diary, 1, :back, 1) fails :beyond_skein(0)
}
