// Names with no space to break at, on a phone.
import test_tabs { BrowserTab, css, role }
import ./pages { open_with }
import ./rules/fixtures { begun_rose }

with test_tabs

const long = "W".repeat(48)
const screens: List<Text> = ["Your stitches", "Diary", "Worktable", "Thread box"]

fn expect_no_screen_to_scroll(tab: BrowserTab) {
  for screen in screens {
    tab.click(role(:tab, screen))
    expect not tab.overflows_horizontally(css("html"))
  }
}

test "no screen scrolls sideways when a color, a lot and a client are given long names" {
  set_time_limit(2m)
  tab = open_with(begun_rose())
  tab.resize(360, 740)
  for (screen, what, field, save) in [
    ("Thread box", "Red", "Color name", "Save color"),
    ("Thread box", "lot A1", "Dye lot", "Save lot"),
    ("Worktable", "Banner", "For", "Save commission"),
  ] {
    tab.click(role(:tab, screen))
    tab.click("Edit {what}")
    tab.type(field, long)
    tab.click(save)
    expect_no_screen_to_scroll(tab)
  }
}
