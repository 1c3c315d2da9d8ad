// Which skein From starts on.
import test_tabs { open_tab }
import ./pages { log_stitches, open_with, skein_choices }
import ./rules/diary { Diary, Event }
import ./rules/edits
import ./rules/fixtures { draw, january, lot_a, one_rose, rose, skein_a }
import ./rules/units { MotifId, SkeinId }

with test_tabs

// A lot whose skeins are all open, for a rose of 400 stitches and a bud.
fn open_skeins(count: Int) -> Diary {
  var diary = one_rose()
  diary.motifs[rose].stitches = 400
  _ = draw(edit diary, "Bud", 100, 60, 45)
  edits.add_skeins(edit diary, lot_a, count - 1, 8000)
  for id in 1..=count { edits.log(edit diary, january(1), :opened(SkeinId(id))) }

  diary
}

test "From comes back to the skein that she's stitching from, until it's used up" {
  tab = open_with(open_skeins(2))
  tab.type("From", "2")
  log_stitches(tab, "100")
  tab.reload()
  expect tab.value("From") == "2"
  tab.click("Bud")
  expect tab.value("From") == "1"
  tab.click("Rose")
  expect tab.value("From") == "2"
  log_stitches(tab, "100")
  expect skein_choices(tab)
    == ["Skein 1 of lot A (about 8.0 m left)", "Skein 2 of lot A (about 6.0 m left)"]
  tab.click("Measure or use up…")
  tab.click("It's used up")
  expect tab.value("From") == "1"
}

test "From goes by the motif's own latest stitches, and else starts on the lot's first skein" {
  var diary = open_skeins(3)
  for (motif, skein) in [(rose, 2), (rose, 3), (MotifId(2), 2)] {
    edits.log(edit diary, january(2), diary.new_stitches(motif, SkeinId(skein), 50))
  }

  (event, from) = each(
    (Event.unpicked(rose, 99), "3"),
    (:unpicked(rose, 100), "1"),
    (:measured(SkeinId(3), 4000, false), "3"),
    (:measured(SkeinId(3), 0, false), "1"),
    (:stitched(rose, skein_a, 1, :satin, 2), "1"),
  )
  edits.log(edit diary, january(1), event)
  tab = open_with(diary)
  tab.click("Rose")
  expect tab.value("From") == from
}

test "From follows another tab's stitches, except while she's typing an entry" {
  tab = open_with(open_skeins(2))
  other = open_tab("/")
  other.type("From", "2")
  log_stitches(other, "100")
  expect tab.value("From") == "2"
  tab.type("Stitches", "50")
  other.type("From", "1")
  log_stitches(other, "100")
  tab.click("Log stitches")
  expect skein_choices(tab)
    == ["Skein 1 of lot A (about 7.0 m left)", "Skein 2 of lot A (about 6.5 m left)"]
  log_stitches(other, "10")
  expect tab.value("From") == "1"
}
