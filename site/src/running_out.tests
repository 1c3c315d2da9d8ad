// Logging more stitches than their skein has thread for.
import test_tabs { BrowserTab, css, open_tab }
import ./pages {
  log_stitches, motif_figures, motif_standing, open_with, pick_commission, problems, skein_choices,
}
import ./rules/edits
import ./rules/fixtures { add_commission, draw, january, lot_a, one_rose, rose, skein_a }

with test_tabs

const yes = "Yes, all from it"
const no = "No"

// The first of a lot's two skeins is open. The rose would take 12 m, and a later peony needs 7.7 m.
fn open_large_rose() -> BrowserTab {
  var diary = one_rose()
  diary.motifs[rose].stitches = 1200
  edits.add_skeins(edit diary, lot_a, 1, 8000)
  _ = draw(edit diary, "Peony", 700, 20, 45, commission: add_commission(edit diary, "Cushion", 30))
  edits.log(edit diary, january(1), :opened(skein_a))
  open_with(diary)
}

fn question(tab: BrowserTab) -> List<Text> { tab.texts(css("dialog h2, dialog p")) }

test "stitches that ran into the next skein are logged against each, so a later motif is named" {
  tab = open_large_rose()
  tab.type("Note", "A long day")
  log_stitches(tab, "1200")
  expect question(tab) == [
    "Did all 1,200 stitches come from skein 1 of lot A?",
    "By the log, it has thread for 800 stitches. That's only an estimate.",
  ]
  expect motif_figures(tab)[0] == "0 of 1,200 stitches"
  if each(true, false) { tab.click(no) } else { tab.press("escape") }
  expect problems(tab) == [
    "Nothing was logged. Log this skein's share first, and the rest from the next. By the log, it has thread for 800 stitches.",
  ]
  expect tab.is_disabled("Undo")
  expect (tab.value("Stitches"), tab.value("Note")) == ("1200", "A long day")
  log_stitches(tab, "800")
  tab.click("Open a skein…")
  tab.click("Open it")
  expect skein_choices(tab) == ["Skein 2 of lot A (about 8.0 m left)"]
  log_stitches(tab, "400")
  expect tab.texts(css(".shortage li"))
    == ["Peony (Cushion) needs 7.7 m, and no one lot has that to spare."]
  tab.click("Thread box")
  expect tab.texts(css(".skein .name > *")) == ["Skein 2", "about 4.0 m"]
}

test "if she says that they all came from it, they're logged as one step for Undo" {
  tab = open_large_rose()
  tab.type("Note", "A long day")
  log_stitches(tab, "1200")
  tab.click(yes)
  expect motif_standing(tab) == ["Finished in lot A"]
  pick_commission(tab, "Cushion")
  expect motif_standing(tab) == ["Planned in lot A"]
  tab.click("Diary")
  expect tab.is_visible("A long day")
  tab.click("Thread box")
  expect tab.texts(css(".skein .name small")) == ["about 0 m", "sealed, 8.0 m"]
  tab.click("Undo")
  expect tab.texts(css(".skein .name small")) == ["about 8.0 m", "sealed, 8.0 m"]
  expect tab.is_disabled("Undo")
}

test "one stitch too many is queried, but not an exact fit, a refused entry or an unpicking" {
  tab = open_large_rose()
  log_stitches(tab, "801")
  expect question(tab)[1] == "By the log, it has thread for 800 stitches. That's only an estimate."
  tab.click(no)
  log_stitches(tab, "1201")
  expect question(tab).is_empty()
  expect problems(tab) == ["This motif has only 1,200 stitches to go."]
  log_stitches(tab, "800")
  expect question(tab).is_empty() and motif_figures(tab)[0] == "800 of 1,200 stitches"
  last_stitch: List<Text> = [
    "Did that stitch come from skein 1 of lot A?",
    "By the log, it has thread for 0 stitches. That's only an estimate.",
  ]
  log_stitches(tab, "1")
  expect question(tab) == last_stitch
  tab.click(no)
  log_stitches(tab, "100", button: "Unpick")
  expect question(tab).is_empty() and motif_figures(tab)[0] == "700 of 1,200 stitches"
  log_stitches(tab, "1")
  expect question(tab) == last_stitch
}

test "a second press of Enter isn't taken for a yes" {
  tab = open_large_rose()
  tab.type("Stitches", "1200")
  tab.press("enter")
  expect question(tab).size == 2
  tab.press("enter")
  expect motif_figures(tab)[0] == "0 of 1,200 stitches"
}

test "another tab's stitches count against the skein, and can still refuse a yes" {
  tab = open_large_rose()
  tab.type("Stitches", "700")
  other = open_tab("/")
  log_stitches(other, "300")
  tab.click("Log stitches")
  expect question(tab)[1] == "By the log, it has thread for 500 stitches. That's only an estimate."
  (more, done, refusals) = each(("100", "1,100", 0), ("300", "600", 1))
  log_stitches(other, more)
  tab.click(yes)
  expect motif_figures(other)[0] == "{done} of 1,200 stitches"
  expect problems(tab) == List.filled(refusals, "This motif has only 600 stitches to go.")
}

test "stitches beyond their skein stand in a saved diary, a backup and Redo, with no question" {
  tab = open_large_rose()
  log_stitches(tab, "1000")
  tab.click(yes)
  tab.click("Undo")
  tab.click("Redo")
  tab.reload()
  tab.click("Backups")
  tab.click("Download a backup")
  phone = open_tab("/", browser: "phone")
  phone.add_file("backup.json", "application/json", tab.downloads()[0].body)
  phone.click("Backups")
  phone.type(css("input[type=file]"), "backup.json")
  phone.click("Restore")
  for page in [tab, phone] {
    expect question(page).is_empty()
    expect motif_figures(page) == ["1,000 of 1,200 stitches", "needs 2.2 m"]
    expect skein_choices(page) == ["Skein 1 of lot A (about 0 m left)"]
  }
}
