import ./diary { Diary }
import ./edits { log }
import ./fixtures { banner, begun_rose, buy, draw, january, lot_a, one_rose, red, rose, skein_a }
import ./units { SkeinId }

test "a change of lot is foreseen, with the two motifs where it shows most" {
  var diary = begun_rose()
  bud = draw(edit diary, "Bud", 400, 30, 45)
  expect lot_changes(Forecast.of(diary), banner).is_empty()
  stray = draw(edit diary, "Stray", 400, 100, 45)
  groups = [LotGroup { lot: lot_a, motifs: [rose, bud] }, LotGroup { lot: none, motifs: [stray] }]
  expect lot_changes(Forecast.of(diary), banner)
    == [LotChange { color: red, groups, nearest: (bud, stray), spacing: :apart }]
  expect shortages(Forecast.of(diary))
    == [Shortage { color: red, motifs: [stray], uncovered_need: 4400 }]
}

fn lasts(diary: Diary, today: Int) -> time.Date? {
  lasts_until(Forecast.of(diary), red, january(today))
}

test "thread lasts by the pace of the last four weeks" {
  var diary = begun_rose()
  expect lasts(one_rose(), 5) is none
  expect lasts(diary, 5) == january(16)  // A meter took five days, and 2.2 m is promised.
  expect lasts(diary, 29) is none
  log(edit diary, january(20), :stitched(rose, skein_a, 190, :satin, 2))
  expect lasts(diary, 29) == january(30)  // That's 1.9 m in 28 days, with 11 cm promised.
}

test "the pace goes by the stitch and strands that were logged" {
  var diary = begun_rose()
  diary.motifs[rose].stitch = :cross
  diary.motifs[rose].strands = 1
  expect lasts(diary, 5) == january(7)  // A meter took five days, and 55 cm is promised.
}

test "a color that's finished needs no warning, though it has two lots" {
  var diary = begun_rose()
  bud = draw(edit diary, "Bud", 50, 30, 45)
  _ = buy(edit diary, "B", 8000, shade: 1)
  log(edit diary, january(2), :opened(SkeinId(2)))
  log(edit diary, january(2), :stitched(bud, SkeinId(2), 50, :satin, 2))
  expect lot_changes(Forecast.of(diary), banner).size == 1
  log(edit diary, january(2), :stitched(rose, skein_a, 200, :satin, 2))
  expect lot_changes(Forecast.of(diary), banner).is_empty()
}

test "one color's stitching sets no pace for another" {
  var diary = begun_rose()
  other = edits.add_color(edit diary, copy diary.colors[red])
  expect lasts_until(Forecast.of(diary), other, january(5)) is none
}

test "entries from the future set no pace" {
  var diary = one_rose()
  log(edit diary, january(20), :opened(skein_a))
  log(edit diary, january(20), :stitched(rose, skein_a, 100, :satin, 2))
  expect lasts(diary, 5) is none
}
