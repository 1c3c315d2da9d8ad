import random
import ./diary { Diary, Lot }
import ./edits
import ./fixtures {
  add_commission, add_tied_patch, banner, bare_banner, draw, red, rose_and_peony, sew, skein_a,
  skein_b, skein_c,
}
import ./plain_shopping { expect_either_purchase_to_do, expect_the_fewest }
import ./units { CommissionId, SkeinId }

fn names(diary: Diary, motifs: [MotifId]) -> Text {
  motifs.map(id => diary.motifs[id].name).join("+")
}

// Both purchases for the only color on the list, in short.
fn purchases(diary: Diary) -> List<Text> {
  items = list(Forecast.of(diary))
  Item { own_lots, new_lot, .. } = items.first() else return []
  expect items.size == 1
  var first = List<Text>(), second: List<Text> = ["{new_lot.skeins} new"]
  if own_lots is some(own) {
    first.extend(own.skeins.map((lot, count) => "{count} {diary.lots[lot].label}"))
    first.extend(own.spoiled.map(it => "{names(diary, it.motifs)} spoiled"))
  }

  if new_lot.only_to_cover is some(count) { second.push("{count} to cover") }
  second.extend(new_lot.spoiled.map(it => "{names(diary, it.motifs)} spoiled"))
  if not new_lot.short.is_empty() { second.push("{names(diary, new_lot.short)} short") }
  [first.join(", "), second.join(", ")]
}

test purchases {
  rose_and_peony(["A"], 700)              => ["1 A", "2 new, 1 to cover"]
  rose_and_peony(["A"], 700, peony_x: 43) => ["1 A", "2 new, 1 to cover"]
  rose_and_peony(["A"], 700, peony_x: 44) => ["1 A", "1 new"]
  rose_and_peony(["A"], 300)              => []
  rose_and_peony(["A", "B"], 400)         => ["1 B", "2 new"]
  rose_and_peony([], 700)                 => ["", "2 new"]
  bare_banner([])                         => []
}

test "skeins are counted in the length that the color is sold in" {
  var diary = rose_and_peony(["A"], 700)
  diary.colors[red].sold_in = 5000
  expect purchases(diary) == ["2 A", "4 new, 2 to cover"]
}

test "a tied patch that its lot can't finish is spoiled only if the shop hasn't that lot" {
  var diary = rose_and_peony(["A"], 700)
  sew(edit diary, MotifId(1), skein_a, 100)
  expect purchases(diary) == ["1 A", "1 new, Rose+Peony spoiled"]
}

test "both purchases name a patch that's in two lots, and only cover its motifs" {
  var diary = rose_and_peony(["A", "B"], 200)
  sew(edit diary, MotifId(1), skein_a, 100)
  sew(edit diary, MotifId(2), skein_b, 100)
  _ = draw(edit diary, "Bud", 500, 44, 20)
  _ = draw(edit diary, "Star", 500, 56, 20)
  expect purchases(diary) == []
  _ = draw(edit diary, "Moon", 500, 68, 20)
  expect purchases(diary)
    == ["1 B, Rose+Peony+Bud+Star+Moon spoiled", "1 new, Rose+Peony+Bud+Star+Moon spoiled"]
}

test "nothing is bought for a commission that's put away" {
  var diary = rose_and_peony(["A", "B"], 400)
  diary.commissions[banner].is_put_away = true
  expect purchases(diary) == []
}

test "a begun motif that's short is topped up or named, and what that leaves over is used" {
  (daisy, first) = each((600, "1 A, 1 B"), (500, "1 A"))
  var diary = bare_banner(["A", "B"])
  sew(edit diary, draw(edit diary, "Rose", 1000, 20, 20), skein_a, 500)
  _ = draw(edit diary, "Peony", 700, 100, 70)
  _ = draw(edit diary, "Daisy", daisy, 100, 20)
  expect purchases(diary) == [first, "1 new, Rose short"]
}

test "no amount is given that only covers, if the plan would spend it on an earlier patch" {
  (iris, second) = each((700, "4 new, 2 to cover"), (900, "4 new, Iris short"))
  var diary = rose_and_peony(["A", "B", "C"], 400)
  cushion = add_commission(edit diary, "Cushion", 30)
  sew(edit diary, draw(edit diary, "Iris", iris, 90, 80, commission: cushion), skein_c, 100)
  _ = draw(edit diary, "Wreath", 1400, 20, 20, commission: cushion)
  expect purchases(diary)[1] == second
}

test "tied patches take turns by due date, then by the larger need, then by age" {
  (due, stitches, passed_over) =
    each((25, 500, "Second"), (15, 500, "First"), (20, 500, "First"), (20, 300, "Second"))
  var diary = bare_banner(["A"])
  cushion = add_commission(edit diary, "Cushion", due)
  add_tied_patch(edit diary, "First", 300, banner)
  add_tied_patch(edit diary, "Second", stitches, cushion)
  expect purchases(diary) == ["1 A", "1 new, Bud+{passed_over} spoiled"]
}

test "a patch that's passed over leaves its lot's thread for the next in turn" {
  var diary = bare_banner(["A"])
  add_tied_patch(edit diary, "Large", 600, banner)
  add_tied_patch(edit diary, "Small", 200, add_commission(edit diary, "Cushion", 25))
  expect purchases(diary) == ["1 A", "1 new, Bud+Large spoiled"]
}

test "the second purchase may buy nothing, where the first would keep a patch whole" {
  var diary = bare_banner(["A", "B"])
  add_tied_patch(edit diary, "Peony", 700, banner)
  expect purchases(diary) == ["1 A", "0 new, Bud+Peony spoiled"]
}

test "the list is in the order of the thread box" {
  var diary = bare_banner([])
  _ = edits.add_color(edit diary, copy diary.colors[red])
  green = edits.add_color(edit diary, copy diary.colors[red])
  for color in [green, red] {
    diary.motifs[draw(edit diary, "Leaf", 100, 20, 20)].color = color
  }

  expect list(Forecast.of(diary)).map(it => it.color) == [red, green]
}

// Some of these motifs touch, some are finished or begun, and some lots are nearly used up.
fn random_shop(edit rng: random.Rng, motifs: Int, skeins_a_lot: Int) -> Diary {
  lots = rng.below(4)
  var diary = bare_banner(["A", "B", "C"][..lots])
  diary.colors[red].sold_in = [8000, 1100, 250][rng.below(3)]
  for id, edit lot in diary.lots { lot.shade = rng.below(5) - 2 }
  for id in diary.lots.keys() {
    for _ in 0..rng.below(skeins_a_lot) { edits.add_skeins(edit diary, id, 1, 8000) }
  }

  for _ in 0..motifs / 6 { _ = add_commission(edit diary, "Order", 19 + rng.below(3)) }
  for _ in 0..motifs {
    commission = CommissionId(1 + rng.below(diary.commissions.size))
    stitches = 50 * (2 + rng.below(9))
    id = draw(edit diary, "Bud", stitches, rng.below(121), rng.below(60), commission: commission)
    if lots > 0 and rng.below(4) == 0 {
      sew(
        edit diary,
        id,
        SkeinId(1 + rng.below(lots)),
        if rng.below(2) == 0 { stitches } else { 50 },
      )
    }
  }

  diary
}

test "with up to twelve motifs, each purchase is the fewest skeins that will do" {
  var rng = random.new(each(0..400))
  forecast = Forecast.of(random_shop(edit rng, 6 + rng.below(7), 2))
  expect_the_fewest(forecast, red)
  expect_either_purchase_to_do(forecast, red, rng.below(5) - 2)
}

test "with many more, each purchase still does all that it says" {
  set_time_limit(2m)
  var rng = random.new(each(0..60))
  forecast = Forecast.of(random_shop(edit rng, 13 + rng.below(48), 8))
  expect_either_purchase_to_do(forecast, red, rng.below(5) - 2)
}
