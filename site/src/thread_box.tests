import test_tabs { BrowserTab, css }
import ./pages { open_with, problems, standings }
import ./rules/edits
import ./rules/fixtures {
  add_commission, bare_banner, begun_rose, buy, draw, january, lot_a, one_rose, sew, skein_a,
}

with test_tabs

test "a skein that two commissions share is promised no further than it goes" {
  var diary = begun_rose()
  edits.add_skeins(edit diary, lot_a, 1, 8000)
  cushion = add_commission(edit diary, "Cushion", 30)
  _ = draw(edit diary, "Poppy", 800, 20, 45, commission: cushion)
  _ = draw(edit diary, "Tulip", 500, 100, 45, commission: cushion)
  tab = open_with(diary)
  tab.click("Thread box")
  tab.reload()
  expect tab.texts(css(".totals dd")) == ["16.5 m", "15.0 m", "4.0 m", "5.5 m"]
  expect tab.texts(css(".skein .name small")) == ["about 7.0 m", "sealed, 8.0 m"]
  expect tab.texts(css(".shares span"))
    == ["Banner 2.2 m", "Cushion 4.8 m", "Cushion 4.0 m", "Unpromised 4.0 m"]
  expect tab.attribute(css(".free"), "style")?.contains("width: 50%") == true
  expect tab.attribute(css(".skein:first-child .promised:first-child"), "style")
      ?.contains("width: 27.5%")
    == true
}

test "skeins are opened, used up and removed from the box" {
  var diary = begun_rose()
  edits.add_skeins(edit diary, lot_a, 2, 8000)
  tab = open_with(diary)
  tab.click("Thread box")
  tab.click("Remove skein 3 of lot A")
  tab.click("Open skein 2 of lot A")
  tab.click("Skein 1 of lot A is used up")
  tab.click("Open it")
  expect tab.texts(css(".lot header small")) == ["True to color · 1 skein used up"]
  tab.click("Measure skein 2 of lot A")
  tab.type("Meters left", "2.5")
  tab.click("Save")
  expect tab.texts(css(".skein .name small")) == ["about 2.5 m"]
}

fn add_skeins(tab: BrowserTab, lot: Str, count: Str, meters: Str) {
  tab.type("Dye lot", lot)
  tab.type("Skeins", count)
  tab.type("Meters each", meters)
  tab.click("Add to the box")
}

test "more of a known lot joins it, and rescues a stranded motif" {
  var diary = begun_rose()
  edits.log(edit diary, january(2), :measured(skein_a, 0, false))
  tab = open_with(diary)
  tab.click("Add skeins of Red")
  tab.click("A touch darker")
  add_skeins(tab, "B", "2", "8")
  expect tab.count(css(".shortage")) == 1
  tab.click("Add skeins of Red")
  add_skeins(tab, " a ", "1", "2.5")
  expect tab.count(css(".shortage")) == 0
  tab.click("Thread box")
  expect tab.texts(css(".lot h4")) == ["Lot A", "Lot B"]
  expect tab.texts(css(".lot header small"))[1] == "A touch darker"
  expect tab.texts(css(".totals dd")) == ["2.2 m", "18.5 m", "16.3 m"]
}

test "skeins that join a lot take its shade, whichever was chosen before" {
  var diary = bare_banner(["A"])
  diary.lots[lot_a].shade = -2
  tab = open_with(diary)
  tab.click("Thread box")
  tab.click("Add skeins of Red")
  tab.type("Dye lot", "B")
  tab.click("Clearly lighter")
  tab.type("Dye lot", " a")
  expect tab.texts(css("dialog [role=status]")) == ["These will join lot A."]
  expect tab.count(css("dialog [name=shade]")) == 0
  tab.click("Add to the box")
  expect tab.texts(css(".lot :is(h4, header small, .name b)"))
    == ["Lot A", "Clearly darker", "Skein 1", "Skein 2"]
}

test "a half-filled purchase is explained, and canceling adds nothing" {
  tab = open_with(begun_rose())
  tab.click("Thread box")
  tab.click("Add skeins of Red")
  for (lot, count, meters, start) in [
    (" ", "1", "8", "Enter the lot number"),
    ("B", "0", "8", "Add from 1 to 100"),
    ("B", "1", "0", "A skein's length"),
  ] {
    add_skeins(tab, lot, count, meters)
    expect problems(tab)[0].starts_with(start)
  }

  tab.click("Cancel")
  expect tab.count(css(".skein")) == 1
}

test "colors and lots can be corrected, but not removed once they're used" {
  var diary = begun_rose()
  _ = buy(edit diary, "B", 8000, shade: 1)
  tab = open_with(diary)
  tab.click("Thread box")
  tab.click("Edit lot A")
  tab.click("Remove")
  expect problems(tab) == ["A skein of this lot has been opened, so it has to stay."]
  tab.type("Dye lot", " ")
  tab.click("Save lot")
  expect problems(tab) == ["Give the lot a number."]
  tab.type("Dye lot", "D")
  tab.click("Save lot")
  tab.click("Edit lot B")
  tab.click("Remove")
  expect tab.texts(css(".lot h4")) == ["Lot D"]
  tab.click("Edit Red")
  tab.click("Remove")
  expect problems(tab) == ["A motif or a diary entry uses this color, so it has to stay."]
  tab.type("Color name", "Garnet")
  tab.click("Save color")
  expect tab.texts(css(".color h3")) == ["Garnet"]
}

test "removing a skein leaves the others, and renumbering a lot leaves its shade" {
  var diary = begun_rose()
  edits.add_skeins(edit diary, lot_a, 1, 5000)
  _ = buy(edit diary, "B", 3000, shade: 1)
  tab = open_with(diary)
  tab.click("Thread box")
  tab.click("Remove skein 2 of lot A")
  expect tab.texts(css(".skein .name small")) == ["about 7.0 m", "sealed, 3.0 m"]
  tab.click("Edit lot B")
  tab.type("Dye lot", "C")
  tab.click("Save lot")
  expect tab.texts(css(".lot header small")) == ["True to color", "A touch lighter"]
}

test "a stranded motif has the rest of its lot, and only what it lacks is not covered" {
  var diary = begun_rose()
  edits.log(edit diary, january(2), :measured(skein_a, 1500, false))
  tab = open_with(diary)
  tab.click("Thread box")
  expect tab.texts(css(".totals dd")) == ["2.2 m", "1.5 m", "0 m", "70 cm"]
  expect tab.texts(css(".shares span")) == ["Banner 1.5 m"]
}

test "a lot stays when its last skein is removed, until it's removed itself" {
  var diary = one_rose()
  _ = buy(edit diary, "B", 8000, shade: 1)
  tab = open_with(diary)
  contents = css(".lot :is(h4, .name b)")
  tab.click("Thread box")
  tab.click("Remove skein 1 of lot B")
  expect tab.texts(contents) == ["Lot A", "Skein 1", "Lot B"]
  tab.click("Undo")
  expect tab.texts(contents) == ["Lot A", "Skein 1", "Lot B", "Skein 1"]
  tab.click("Redo")
  expect tab.texts(contents) == ["Lot A", "Skein 1", "Lot B"]
  tab.click("Edit lot B")
  tab.click("Remove")
  expect tab.texts(contents) == ["Lot A", "Skein 1"]
}

test "a skein that's empty by the log stays in the box, to be measured" {
  var diary = bare_banner(["A"])
  sew(edit diary, draw(edit diary, "Rose", 900, 20, 20), skein_a, 800)
  tab = open_with(diary)
  expect standings(tab) == ["1.1 m short in lot A"]
  tab.click("Thread box")
  expect tab.texts(css(".skein :is(.name small, .shares)"))
    == ["about 0 m", "By the log it's empty. Measure it to be sure."]
  expect tab.texts(css(".skein button")) == ["Change lot", "Measure"]
}
