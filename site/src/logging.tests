import test_tabs { css, open_tab }
import ./pages { log_stitches, motif_figures, motif_standing, open_with, problems, skein_choices }
import ./rules/edits
import ./rules/fixtures { begun_rose, buy, january, lot_a, one_rose }
import ./rules/units { SkeinId }

with test_tabs

test "stitching uses thread, and unpicking doesn't give it back" {
  tab = open_with(begun_rose())
  log_stitches(tab, "100")
  expect motif_figures(tab) == ["200 of 300 stitches", "needs 1.1 m"]
  expect skein_choices(tab) == ["Skein 1 of lot A (about 6.0 m left)"]
  log_stitches(tab, "40", button: "Unpick")
  tab.reload()
  expect motif_figures(tab) == ["160 of 300 stitches", "needs 1.8 m"]
  expect skein_choices(tab) == ["Skein 1 of lot A (about 6.0 m left)"]
}

test "a mistaken count is explained, and a second press logs nothing more" {
  tab = open_with(begun_rose())
  log_stitches(tab, "201")
  expect problems(tab) == ["This motif has only 200 stitches to go."]
  log_stitches(tab, "101", button: "Unpick")
  expect problems(tab) == ["This motif has only 100 stitches to unpick."]
  log_stitches(tab, "-5")
  expect problems(tab) == ["Enter a number of stitches, from 1 to 1,000,000."]
  log_stitches(tab, "50")
  tab.click("Log stitches")
  expect motif_figures(tab)[0] == "150 of 300 stitches"
}

test "stitches need an open skein" {
  tab = open_with(one_rose())
  log_stitches(tab, "300")
  expect problems(tab) == ["Choose or open the skein that these stitches came from."]
  tab.click("Open a skein…")
  tab.click("Open it")
  tab.click("Log stitches")
  expect motif_standing(tab) == ["Finished in lot A"]
}

test "a begun motif is offered only its own lot, until it's all unpicked" {
  var diary = begun_rose()
  _ = buy(edit diary, "B", 8000, shade: 1)
  edits.log(edit diary, january(2), :opened(SkeinId(2)))
  tab = open_with(diary)
  expect skein_choices(tab).size == 1
  log_stitches(tab, "100", button: "Unpick")
  expect skein_choices(tab)
    == ["Skein 1 of lot A (about 7.0 m left)", "Skein 1 of lot B (about 8.0 m left)"]
}

test "opening the next skein teaches how far the last one went, unless it isn't used up" {
  var diary = begun_rose()
  edits.add_skeins(edit diary, lot_a, 1, 8000)
  tab = open_with(diary)
  tab.click("Open a skein…")
  tab.click("Skein 1 of lot A is used up")
  tab.click("Open it")

  // With the rule of thumb's meter, 200 stitches took 9 m. The other 200 need that and a tenth.
  expect motif_figures(tab)[1] == "needs 9.9 m"
  expect skein_choices(tab) == ["Skein 2 of lot A (about 8.0 m left)"]
  tab.click("Undo")
  tab.click("Open a skein…")
  tab.click("Skein 1 of lot A is still in use")
  tab.click("Open it")
  expect motif_figures(tab)[1] == "needs 2.2 m" and skein_choices(tab).size == 2
}

test "a measurement corrects the skein, and teaches unless thread went elsewhere" {
  tab = open_with(begun_rose())
  tab.click("Measure or use up…")
  tab.type("Meters left", "9")
  tab.click("Save")
  expect problems(tab) == ["This skein had only 8.0 m, and can't have grown."]
  tab.type("Meters left", "6")
  tab.click("Save")
  expect motif_figures(tab)[1] == "needs 3.3 m"
  expect skein_choices(tab) == ["Skein 1 of lot A (about 6.0 m left)"]
  tab.click("Undo")
  tab.click("Measure or use up…")
  tab.click("Some was lost or used elsewhere, so don't learn from this")
  tab.click("It's used up")
  expect motif_standing(tab) == ["2.2 m short in lot A"]
  tab.click("Undo")
  expect tab.count(css("dialog")) == 0
}

test "two tabs add to one log, and Undo can't erase the other's work" {
  first = open_with(begun_rose())
  second = open_tab("/")
  log_stitches(first, "10")
  first.click("Undo")
  first.click("Redo")
  second.type("Stitches", "190")
  log_stitches(first, "20")
  second.click("Log stitches")
  expect problems(second) == ["This motif has only 170 stitches to go."]
  log_stitches(second, "30")
  expect motif_figures(first)[0] == "160 of 300 stitches" and first.is_disabled("Undo")
}

test "stitches come from the skein that she picked, of two that are open" {
  var diary = begun_rose()
  edits.add_skeins(edit diary, lot_a, 1, 8000)
  edits.log(edit diary, january(2), :opened(SkeinId(2)))
  tab = open_with(diary)
  tab.type("From", "2")
  log_stitches(tab, "50")
  expect skein_choices(tab)
    == ["Skein 1 of lot A (about 7.0 m left)", "Skein 2 of lot A (about 7.5 m left)"]
}

test "the skein that's offered for opening is of the planned lot" {
  var diary = one_rose()
  diary.skeins[SkeinId(1)].length = 1000
  _ = buy(edit diary, "B", 8000, shade: 1)
  tab = open_with(diary)
  expect motif_standing(tab) == ["Planned in lot B"]
  tab.click("Open a skein…")
  tab.click("Open it")
  expect skein_choices(tab) == ["Skein 1 of lot B (about 8.0 m left)"]
}

test "Undo goes back 50 steps, and a save that changes nothing isn't one" {
  set_time_limit(2m)
  tab = open_with(begun_rose())
  for _ in 0..51 { log_stitches(tab, "1") }
  tab.click("Edit Rose")
  tab.click("Save motif")
  for _ in 0..50 { tab.click("Undo") }
  expect motif_figures(tab)[0] == "101 of 300 stitches" and tab.is_disabled("Undo")
}
