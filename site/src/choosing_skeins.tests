// Which skein From starts on.
import test_tabs { css }
import ./pages { log_stitches, open_with, skein_choices }
import ./rules/diary { Diary }
import ./rules/edits
import ./rules/fixtures { banner, january, old_lot, one_rose, rose, satin }
import ./rules/units { SkeinId }

with test_tabs

// A lot whose skeins are all open, for a rose of 400 stitches and a bud.
fn open_skeins(count: Int) -> Diary {
  var diary = one_rose()
  diary.motifs[rose].stitches = 400
  _ = edits.add_motif(edit diary, satin(banner, "Bud", 100, 60))
  edits.add_skeins(edit diary, old_lot, count - 1, 8000)
  for id in 1..=count { edits.log(edit diary, january(1), :opened(SkeinId(id))) }

  diary
}

test "From comes back to the skein that she's stitching from, until it's used up" {
  tab = open_with(open_skeins(2))
  tab.type("From", "2")
  log_stitches(tab, "100")
  tab.reload()
  expect tab.value("From") == "2"
  tab.click("Bud")
  expect tab.value("From") == "1"
  tab.click("Rose")
  expect tab.value("From") == "2"
  log_stitches(tab, "100")
  expect skein_choices(tab)
    == ["Skein 1 of lot A1 (about 8.0 m left)", "Skein 2 of lot A1 (about 6.0 m left)"]
  tab.click("Measure or use up…")
  tab.click("It's used up")
  expect tab.value("From") == "1"
}
