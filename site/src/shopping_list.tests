import test_tabs { BrowserTab, css }
import ./pages {
  log_stitches, open_with, pick_commission, purchases, sell_red_in, shopping_list, standings,
}
import ./rules/edits
import ./rules/fixtures {
  add_commission, add_tied_patch, banner, bare_banner, draw, red, rose_and_peony, sew, skein_a,
}

with test_tabs

const nothing: List<Text> = ["There's nothing to buy."]

fn either(own_lots: [Text], new_lot: [Text]) -> List<Text> {
  ["If the shop has your lots"] + own_lots + ["If it hasn't"] + new_lot
}

const one_of_a = "Buy 1 skein of 8 m from lot A."
const one_new = "Buy 1 skein of 8 m from one new lot."
const two_new = "Buy 2 skeins of 8 m from one new lot."

fn filled_in(tab: BrowserTab) -> List<Text> {
  ["Dye lot", "Skeins", "Meters each"].map(field => tab.value(field))
}

test "either purchase puts two motifs that touch in one lot" {
  tab = open_with(rose_and_peony(["A"], 700))
  both = either([one_of_a], [two_new, "1 skein would be enough only to cover."])
  expect shopping_list(tab) == both
  tab.click("Add 2 skeins of Red from one new lot")
  expect filled_in(tab) == ["", "2", "8.00"]
  tab.type("Dye lot", "B")
  tab.click("Clearly lighter")
  tab.click("Add to the box")
  expect standings(tab) == ["Planned in lot B", "Planned in lot B"]
  expect shopping_list(tab) == nothing
  tab.click("Undo")
  expect shopping_list(tab) == both
  tab.click("Add 1 skein of Red from lot A")
  expect filled_in(tab) == ["A", "1", "8.00"]
  tab.click("Add to the box")
  expect standings(tab) == ["Planned in lot A", "Planned in lot A"]
}

test "the amount that only covers has its button too" {
  tab = open_with(rose_and_peony(["A"], 700))
  tab.click("Shopping list")
  tab.click("Add 1 skein of Red from one new lot")
  expect filled_in(tab) == ["", "1", "8.00"]
  tab.type("Dye lot", "B")
  tab.click("Add to the box")
  expect standings(tab) == ["Planned in lot A", "Planned in lot B"]
}

test "the download says what the list does" {
  var diary = rose_and_peony(["A"], 700)
  blue = edits.add_color(edit diary, copy diary.colors[red])
  diary.colors[blue].name = "Blue"
  diary.motifs[draw(edit diary, "Iris", 100, 90, 20)].color = blue
  tab = open_with(diary)
  tab.click("Shopping list")
  expect tab.texts(css(".item h3")) == ["Red", "Blue"]
  tab.click("Download the list")
  expect tab.downloads().map(it => it.name) == ["shopping-list-2027-03-01.txt"]
  expect tab.downloads()[0].body
    == [
      "Shopping list",
      "",
      "Red",
      "  If the shop has your lots:",
      "    Buy 1 skein of 8 m from lot A.",
      "  If it hasn't:",
      "    Buy 2 skeins of 8 m from one new lot.",
      "    1 skein would be enough only to cover.",
      "",
      "Blue",
      "  Any lot:",
      "    Buy 1 skein of 8 m from one new lot.",
      "",
    ].join("\n")
}

test "an empty list says so, in its download too" {
  tab = open_with(rose_and_peony(["A"], 300))
  expect shopping_list(tab) == nothing
  tab.click("Download the list")
  expect tab.downloads()[0].body == "Shopping list\n\nThere's nothing to buy.\n"
}

test "motifs that are close are kept in one lot, and those that are well apart needn't be" {
  expect shopping_list(open_with(rose_and_peony(["A"], 700, peony_x: 43)))
    == either([one_of_a], [two_new, "1 skein would be enough only to cover."])
  expect shopping_list(open_with(rose_and_peony(["A"], 700, peony_x: 44)))
    == either([one_of_a], [one_new])
}

test "the list counts in the length that a color is sold in" {
  tab = open_with(rose_and_peony(["A"], 700))
  sell_red_in(tab, "5")
  tab.reload()
  expect tab.texts(css(".skein .name small")) == ["about 8.0 m"]
  expect shopping_list(tab) == either(
    ["Buy 2 skeins of 5 m from lot A."],
    ["Buy 4 skeins of 5 m from one new lot.", "2 skeins would be enough only to cover."],
  )
  tab.click("Add 2 skeins of Red from lot A")
  expect filled_in(tab) == ["A", "2", "5.00"]
}

test "once a patch is begun, only more of its lot can keep it whole" {
  tab = open_with(rose_and_peony(["A"], 700))
  log_stitches(tab, "100")
  expect shopping_list(tab)
    == either([one_of_a], [one_new, "Rose and Peony (Banner) will still change lot."])
}

test "a begun motif that's short is named, since a new lot can't help it" {
  daisy = each(600, 500)
  var diary = bare_banner(["A", "B"])
  sew(edit diary, draw(edit diary, "Rose", 1000, 20, 20), skein_a, 500)
  _ = draw(edit diary, "Peony", 700, 100, 70)
  _ = draw(edit diary, "Daisy", daisy, 100, 20)
  expect shopping_list(open_with(diary))
    == either(
      if daisy == 600 { [one_of_a, "Buy 1 skein of 8 m from lot B."] } else { [one_of_a] },
      [one_new, "Rose (Banner) will still be short."],
    )
}

test "the patch that's passed over is named with its commission" {
  (due, later) = each((25, "Cushion"), (15, "Banner"))
  var diary = bare_banner(["A"])
  add_tied_patch(edit diary, "Peony", 300, banner)
  add_tied_patch(edit diary, "Peony", 500, add_commission(edit diary, "Cushion", due))
  expect shopping_list(open_with(diary))
    == either([one_of_a], [one_new, "Bud and Peony ({later}) will still change lot."])
}

test "a purchase of no skeins says so, and has no button" {
  var diary = bare_banner(["A", "B"])
  add_tied_patch(edit diary, "Peony", 700, banner)
  tab = open_with(diary)
  expect shopping_list(tab)
    == either([one_of_a], ["Buy nothing.", "Bud and Peony (Banner) will still change lot."])
  expect tab.texts(css(".purchase button")) == ["Add 1 skein"]
}

test "Looking ahead gives the purchases where nothing is short, but buying would hide a change" {
  tab = open_with(rose_and_peony(["A", "B"], 400))
  both = either(["Buy 1 skein of 8 m from lot B."], [two_new])
  expect standings(tab) == ["Planned in lot A", "Planned in lot B"]
  expect tab.texts(css(".warnings h3")) == ["Red changes lot", "More Red could hide a change"]
  expect purchases(tab) == both and shopping_list(tab) == both
  tab.click("Worktable")
  tab.click("Edit Banner")
  tab.click(css("dialog [type=checkbox]"))
  tab.click("Save commission")
  expect purchases(tab).is_empty() and shopping_list(tab) == nothing
}

test "it doesn't give them for a change in another design" {
  var diary = rose_and_peony(["A", "B"], 400)
  _ = draw(edit diary, "Star", 100, 20, 20, commission: add_commission(edit diary, "Cushion", 25))
  tab = open_with(diary)
  pick_commission(tab, "Cushion")
  expect purchases(tab).is_empty() and tab.count(css(".all-clear")) == 1
}

test "the plan keeps a patch whole if the box can, and then there's nothing to buy" {
  var diary = bare_banner(["A", "B"])
  for (name, stitches, x, y) in [
    ("Rose", 200, 50, 40), ("Peony", 500, 73, 40), ("Bud", 200, 26, 40), ("Star", 200, 50, 64),
  ] {
    _ = draw(edit diary, name, stitches, x, y)
  }

  tab = open_with(diary)
  expect tab.texts(css(".warnings :is(dd, p)")) == [
    "Rose and Peony",
    "Bud and Star",
    "It should be hard to see. The nearest two, Rose and Bud, are well apart.",
  ]
  expect shopping_list(tab) == nothing
}

test "a new lot goes to the earlier commission, if that keeps a later one's patch whole" {
  var diary = bare_banner(["A"])
  _ = draw(edit diary, "Star", 400, 20, 20)
  cushion = add_commission(edit diary, "Cushion", 25)
  sew(edit diary, draw(edit diary, "Bud", 300, 20, 20, commission: cushion), skein_a, 300)
  _ = draw(edit diary, "Peony", 400, 32, 20, commission: cushion)
  tab = open_with(diary)
  pick_commission(tab, "Cushion")
  expect standings(tab) == ["Not covered", "Finished in lot A"]
  pick_commission(tab, "Banner")
  expect standings(tab) == ["Planned in lot A"]
  expect shopping_list(tab) == either([one_of_a], [one_new])
  tab.click("Worktable")
  tab.click("Add 1 skein of Red from one new lot")
  tab.type("Dye lot", "B")
  tab.click("Add to the box")
  expect standings(tab) == ["Planned in lot B"]
  pick_commission(tab, "Cushion")
  expect standings(tab) == ["Planned in lot A", "Finished in lot A"]
}
