import ./diary { Lot, Motif }
import ./edits { add_motif, log }
import ./fixtures {
  add_commission, begun_rose, buy, draw, january, one_rose, red, rose, satin, skein_a,
}

test "beginning a motif in the wrong lot is seen to cost another its thread" {
  var diary = one_rose()
  peony = draw(edit diary, "Peony", 700, 100, 45)
  _ = buy(edit diary, "B", 4000, shade: 1)
  log(edit diary, january(1), :opened(skein_a))
  log(edit diary, january(1), :opened(SkeinId(2)))
  forecast = Forecast.of(diary)
  expect first_stitch(forecast, rose, SkeinId(2), january(1)).short.is_empty()
  expect first_stitch(forecast, rose, skein_a, january(1)).short == [peony]
  expect first_stitch(forecast, peony, SkeinId(2), january(1)).short == [peony]
}

test "a motif that wasn't covered anyway is named only if it's the one being begun" {
  var diary = begun_rose()
  peony = draw(edit diary, "Peony", 900, 100, 45)
  _ = draw(edit diary, "Dahlia", 900, 60, 45)
  bud = draw(edit diary, "Bud", 100, 30, 45)

  // The peony would also take the thread that the bud has now, though not the begun rose's.
  expect first_stitch(Forecast.of(diary), peony, skein_a, january(1)).short == [peony, bud]
}

test "a motif of another color is named, if one more stitch would change that color's plan" {
  var diary = begun_rose()
  log(edit diary, january(2), :unpicked(rose, 10))
  bud = draw(edit diary, "Bud", 100, 60, 45)
  blue = edits.add_color(edit diary, copy diary.colors[red])
  edits.buy(edit diary, Lot { color: blue, label: "B", shade: 0 }, 1, 8000)
  cushion = add_commission(edit diary, "Cushion", 30)
  _ = add_motif(edit diary, Motif { ..satin("Sloe", 670, 90, 45), color: blue })
  iris =
    add_motif(edit diary, Motif { ..satin("Iris", 100, 90, 45, commission: cushion), color: blue })

  // The share that's unpicked falls from 10% to 9%, and the sloe's need from 8.04 m to 7.97 m.
  expect first_stitch(Forecast.of(diary), bud, skein_a, january(2)).short == [iris]
}
