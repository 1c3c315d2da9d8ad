// Years of a busy shop: 300 motifs in 6 colors that each run short, and 3,000 entries.
import colors
import json
import test_tabs { css, open_tab }
import ./pages { log_stitches, motif_figures, open_with, shopping_list, skein_choices }
import ./rules/advice
import ./rules/diary { Color, Diary, Lot, Motif, Spot }
import ./rules/edits
import ./rules/fixtures { add_commission, bare_banner, january, red, satin }
import ./rules/forecast { Forecast }
import ./rules/plain_shopping { expect_either_purchase_to_do }
import ./rules/units { ColorId, CommissionId, MotifId, SkeinId }
import ./store { Saved }

fn busy_shop() -> Diary {
  var diary = Diary()
  for number in 1..=5 { _ = add_commission(edit diary, "Order {number}", number) }
  for number in 1..=6 {
    color =
      edits.add_color(edit diary, Color { name: "Color {number}", swatch: colors.rgb(90, 60, 120) })
    for shade in -1..=1 {
      edits.buy(edit diary, Lot { color, label: "L{shade + 1}", shade }, 6, 8000)
    }

    edits.log(edit diary, january(1), :opened(first_skein(number)))
  }

  for at in 0..300 {
    spot = Spot { x: 6 + at % 10 * 12, y: 8 + at / 10 % 6 * 14, radius: 5 }
    motif = satin(
      "Motif {at + 1}",
      if at < 6 { 600 } else { 600 - at * 37 % 400 },
      0,
      0,
      commission: CommissionId(1 + at / 60),
    )
    _ = edits.add_motif(edit diary, Motif { ..motif, color: ColorId(1 + at % 6), spot })
  }

  for at in 0..3000 {
    edits.log(
      edit diary,
      january(2),
      :stitched(MotifId(6 - at % 6), first_skein(6 - at % 6), 1, :satin, 2),
    )
  }

  diary
}

fn first_skein(color: Int) -> SkeinId { SkeinId(1 + (color - 1) * 18) }

test "a large diary can still be logged in" with test_tabs {
  set_time_limit(3m)
  tab = open_with(busy_shop())
  expect tab.count(css(".motif")) == 60 and tab.count(css(".shortage")) == 6
  log_stitches(tab, "10")
  expect motif_figures(tab) == ["510 of 600 stitches", "needs 99 cm"]
}

test "a skein with 500 entries changes lot in a large diary" with test_tabs {
  set_time_limit(3m)
  tab = open_with(busy_shop())
  tab.click("Thread box")
  tab.click(css("[aria-label='Color 1'] [aria-label='Change lot of skein 1 of lot L0']"))
  tab.type("Dye lot", "L2")
  tab.click("Save")
  tab.click("Worktable")
  expect motif_figures(tab) == ["500 of 600 stitches", "needs 1.1 m"]
  expect skein_choices(tab) == ["Skein 1 of lot L2 (about 3.0 m left)"]
}

test "a lot with 500 entries joins another in a large diary" with test_tabs {
  set_time_limit(3m)
  tab = open_with(busy_shop())
  tab.click("Thread box")
  tab.click(css("[aria-label='Color 1'] [aria-label='Edit lot L0']"))
  tab.type("Dye lot", "L2")
  tab.click("Save lot")
  tab.click("Worktable")
  expect motif_figures(tab) == ["500 of 600 stitches", "needs 1.1 m"]
  expect skein_choices(tab) == ["Skein 1 of lot L2 (about 3.0 m left)"]
}

test "a large diary of the first version opens, and takes a correction and a new skein"
    with test_tabs {
  set_time_limit(3m)
  saved = json.encode(Saved { diary: busy_shop() })
  first_version = saved.replace(`"stet_version":2,`, "").replace(`,"satin",2]`, "]")
  tab = open_tab("/")
  tab.store(:unsent, "thread-diary", first_version)
  tab.reload()
  expect skein_choices(tab) == ["Skein 1 of lot L0 (about 3.0 m left)"]
  tab.click("Edit Motif 1")
  tab.type("Strands", "3")
  tab.click(css("dialog [type=checkbox]"))
  tab.click("Save motif")
  expect skein_choices(tab) == ["Skein 1 of lot L0 (about 50 cm left)"]
  tab.click("Open a skein…")
  tab.click("Open it")
  expect skein_choices(tab) == ["Skein 2 of lot L0 (about 8.0 m left)"]
}

test "buying what's advised covers every motif, even where the search is cut short" {
  var diary = busy_shop()
  for shortage in advice.shortages(Forecast.of(diary)) {
    lot = Lot { color: shortage.color, label: "New", shade: each(-2, 0) }
    edits.buy(edit diary, lot, shortage.uncovered_need.ceil_div(8000), 8000)
  }

  expect advice.shortages(Forecast.of(diary)).is_empty()
}

test "either purchase does what it says in a large diary" {
  set_time_limit(2m)
  forecast = Forecast.of(busy_shop())
  expect_either_purchase_to_do(forecast, ColorId(each(1..=6)), each(-2, 0))
}

test "the list can count the largest motifs in the shortest skeins" with test_tabs {
  set_time_limit(2m)
  var diary = bare_banner(["A"])
  diary.colors[red].sold_in = 10
  for x in 0..120 {
    _ = edits.add_motif(edit diary, Motif {
      ..satin("Knots", 1_000_000, x, 45),
      stitch: :french_knot,
      strands: 6,
    })
  }

  // Each needs 41,250 m.
  expect shopping_list(open_with(diary)) == [
    "If the shop has your lots",
    "Buy 494,999,200 skeins of 0.01 m from lot A.",
    "If it hasn't",
    "Buy 495,000,000 skeins of 0.01 m from one new lot.",
  ]
}
