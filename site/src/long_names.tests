// Names with no space to break at, on a phone.
import test_tabs { BrowserTab, css, role, wait }
import ./pages { log_stitches, open_with }
import ./rules/diary { Diary }
import ./rules/edits
import ./rules/fixtures { banner, begun_rose, buy, draw, january, lot_a, skein_a }

with test_tabs

const long = "W".repeat(48)
const screens: List<Text> = ["Shopping list", "Your stitches", "Diary", "Worktable", "Thread box"]

fn expect_no_screen_to_scroll(tab: BrowserTab) {
  for screen in screens {
    tab.click(role(:tab, screen))
    expect not tab.overflows_horizontally(css("html"))
  }
}

test "no screen scrolls sideways when a color, a lot and a client are given long names" {
  set_time_limit(2m)
  tab = open_with(begun_rose())
  tab.resize(360, 740)
  for (screen, what, field, save) in [
    ("Thread box", "Red", "Color name", "Save color"),
    ("Thread box", "lot A", "Dye lot", "Save lot"),
    ("Worktable", "Banner", "For", "Save commission"),
  ] {
    tab.click(role(:tab, screen))
    tab.click("Edit {what}")
    tab.type(field, long)
    tab.click(save)
    expect_no_screen_to_scroll(tab)
  }
}

// All that she can type is long, and there's a motif that's stranded, one that's planned in a
// second lot, and one that isn't covered.
fn long_everywhere() -> Diary {
  var diary = begun_rose()
  edits.add_skeins(edit diary, lot_a, 1, 500)
  _ = buy(edit diary, "B", 8000, shade: 1)
  _ = draw(edit diary, "Peony", 700, 60, 45)
  _ = draw(edit diary, "Dahlia", 900, 100, 45)
  edits.log(edit diary, january(2), :measured(skein_a, 1500, false), note: long)
  for _, edit color in diary.colors { color.name = long }
  for id, edit lot in diary.lots { lot.label = "{long}{Int(id)}" }
  for id, edit motif in diary.motifs { motif.name = "{long}{Int(id)}" }
  diary.commissions[banner].name = long
  diary.commissions[banner].client = long
  diary
}

// Nothing spills out of the page or its own box, and what floats above the page is within it.
fn expect_all_to_fit(tab: BrowserTab) {
  boxes = css(
    ".card, .alert, .badge, .commissions > *, article, :has(> table), dialog, [popover], [role=tooltip]"
  )
  expect not tab.overflows_horizontally(css("html")) and not tab.overflows_horizontally(boxes)
  for box in tab.bounding_boxes(boxes) { expect box.width <= 360.0 }
}

test "every screen, dialog and message fits a phone, however long each name is" {
  set_time_limit(3m)
  tab = open_with(long_everywhere())
  tab.resize(360, 740)
  for screen in screens {
    tab.click(role(:tab, screen))
    expect_all_to_fit(tab)
  }

  for (screen, button) in [
    ("Thread box", role(:button, "Edit {long}")),
    ("Thread box", role(:button, "Edit lot {long}1")),
    ("Thread box", role(:button, "Add skeins of {long}")),
    ("Thread box", role(:button, "Change lot of skein 1 of lot {long}1")),
    ("Shopping list", role(:button, "Add 1 skein of {long} from lot {long}1")),
    ("Worktable", role(:button, "Edit {long}")),
    ("Worktable", role(:button, "Edit {long}1")),
    ("Worktable", role(:button, "Measure or use up…")),
    ("Worktable", role(:button, "Open a skein…")),
    ("Diary", css(".ledger button", text: "Commission")),
  ] {
    tab.click(role(:tab, screen))
    tab.hover(button)
    wait(1s)
    expect_all_to_fit(tab)
    tab.click(button)
    expect_all_to_fit(tab)
    tab.press("escape")
  }

  tab.click(css(".ledger button", text: "Commission"))
  tab.click(css("[popover] :is([role=option], [role=menuitemcheckbox], label)"))
  tab.press("escape")
  expect_all_to_fit(tab)

  // These bring the question about a skein, a refusal, a toast, and the advice before beginning.
  tab.click("Worktable")
  log_stitches(tab, "200")
  expect_all_to_fit(tab)
  tab.click("No")
  for button in [
    "Open a skein…",
    "Open it",
    "Skein 1 of lot {long}1 is still in use",
    "Open it",
    "{long}2",
  ] {
    tab.click(button)
    expect_all_to_fit(tab)
  }

  tab.type("From", "1")
  expect_all_to_fit(tab)

  // A skein joins another lot, with a toast.
  tab.click(role(:tab, "Thread box"))
  tab.click("Change lot of skein 1 of lot {long}1")
  tab.type("Dye lot", "{long}2")
  expect_all_to_fit(tab)
  tab.click("Save")
  expect_all_to_fit(tab)
}
