// The length that a color is sold in.
import json
import test_tabs { css, open_tab }
import ./pages { motif_figures, open_with, problems, sell_red_in }
import ./rules/edits
import ./rules/fixtures { begun_rose, draw }
import ./store { Saved }

with test_tabs

test "Add skeins starts on the color's length, and skeins in the box keep theirs" {
  tab = open_with(begun_rose())
  sell_red_in(tab, "8.25")
  tab.reload()
  tab.click("Add skeins of Red")
  expect tab.value("Meters each") == "8.25"
  tab.type("Dye lot", "B")
  tab.click("Add to the box")
  expect tab.texts(css(".skein .name small")) == ["about 7.0 m", "sealed, 8.3 m"]
}

test "renaming a color leaves its length, and a new color starts on 8 m" {
  tab = open_with(begun_rose())
  sell_red_in(tab, "5")
  tab.click("Edit Red")
  tab.type("Color name", "Garnet")
  tab.click("Save color")
  tab.click("Edit Garnet")
  expect tab.value("Meters in a skein") == "5.00"
  tab.click("Cancel")
  tab.click("New color")
  expect tab.value("Meters in a skein") == "8.00"
}

test "a color's length has a skein's limits" {
  (meters, is_taken) =
    each(("", false), ("0", false), ("0.01", true), ("1000", true), ("1000.01", false))
  tab = open_with(begun_rose())
  sell_red_in(tab, meters)
  expect problems(tab).is_empty() == is_taken
  expect problems(tab).all(it => it.starts_with("A skein's length"))
}

test "the advice counts in the color's length" {
  var diary = begun_rose()
  _ = draw(edit diary, "Peony", 700, 100, 45)
  tab = open_with(diary)
  sell_red_in(tab, "2.5")
  tab.click("Worktable")
  expect tab.texts(css(".shortage p"))
    == ["Buy 2 skeins of 2.5 m from lot A.", "Buy 4 skeins of 2.5 m from one new lot."]
}

test "an older diary opens as it was, and its colors are sold in 8 m" {
  saved = json.encode(Saved { diary: begun_rose() })
  second = saved.replace(`,"sold_in":8000`, "")
  first = second.replace(`"stet_version":2,`, "").replace(`,"satin",2]`, "]")
  expect saved != second and second != first
  tab = open_tab("/")
  tab.store(:unsent, "thread-diary", each(first, second))
  tab.reload()
  expect motif_figures(tab) == ["100 of 300 stitches", "needs 2.2 m"]
  tab.click("Thread box")
  expect tab.texts(css(".skein .name small")) == ["about 7.0 m"]
  tab.click("Add skeins of Red")
  expect tab.value("Meters each") == "8.00"
}
