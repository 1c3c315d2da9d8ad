import test_tabs { css, open_blank_tab, wait }
import ./pages { log_stitches, open_with }
import ./rules/diary { Event }
import ./rules/edits { log }
import ./rules/fixtures { begun_rose, buy, january, rose, skein_a }
import ./rules/tally { Tally }
import ./rules/units { SkeinId, Stitch }

with test_tabs

test "the diary lists what was logged, newest first" {
  var diary = begun_rose()
  log(edit diary, january(1), :stitched(rose, skein_a, 20, :satin, 2))
  log(edit diary, january(2), :unpicked(rose, 30))
  log(edit diary, january(3), :measured(skein_a, 6500, true))
  tab = open_with(diary)
  tab.type("Note", "Good light today")
  log_stitches(tab, "5")
  tab.click("Diary")
  expect tab.texts(css("tbody tr:first-of-type td")) == [
    "Mar 1, 2027",
    "5 stitches on Rose",
    "Satin, 2 strands",
    "Red, skein 1 of lot A",
    "Banner",
    "Good light today",
    "",
  ]
  expect tab.texts(css("tbody td:nth-child(2)"))[1..] == [
    "Measured 6.5 m left",
    "Unpicked 30 from Rose",
    "20 stitches on Rose",
    "100 stitches on Rose",
    "Opened a skein",
  ]
  expect tab.texts(css("figcaption > *")) == ["125 stitches", "on 2 days in the last 26 weeks"]

  // January 1 is the Friday of the band's 17th week, and March 1 is the Monday of its last.
  crosses =
    ["165 45", "255 5"].map(at => tab.count(css("figure g[transform='translate({at})'] path")))
  expect crosses == [1, 1]
}

test "every stitch and number of strands is shown with its entry, on a phone too" {
  set_time_limit(2m)
  var diary = begun_rose(), shown: List<Text> = ["Satin, 2 strands"]
  for at, stitch in Stitch.all {
    strands = 1 + at % 6
    log(edit diary, january(2), :stitched(rose, skein_a, 10, stitch, strands))
    shown.push("{stitch.label}, {strands} {if strands == 1 { "strand" } else { "strands" }}")
  }

  // What the motif has now, or whether it's still in the design, makes no difference.
  diary.motifs[rose].strands = 5
  diary.motifs[rose].is_dropped = true
  tab = open_with(diary)
  tab.click("Diary")
  for width in [1280, 360] {
    tab.resize(width, 740)
    expect tab.texts(css("tbody td:nth-child(3)"))[..shown.size] == shown.reversed()
    expect not tab.overflows_horizontally(css("tbody td:not(:last-child)"))
    expect tab.bounding_boxes(css("tbody td:nth-child(3)")).all(it => it.x + it.width <= F64(width))
  }
}

test "a mistaken entry can be deleted, unless a later one depends on it" {
  tab = open_with(begun_rose())
  tab.click("Diary")
  tab.click("Delete entry 1")
  expect tab.is_visible("A later entry depends on that one, so delete the later one first.")
  tab.click("Delete entry 2")
  tab.click("Thread box")
  expect tab.texts(css(".totals dd")) == ["3.3 m", "8.0 m", "4.7 m"]
}

test "an unpicking that a smaller count depends on is explained" {
  var diary = begun_rose()
  log(edit diary, january(2), :unpicked(rose, 80))
  diary.motifs[rose].stitches = 50
  tab = open_with(diary)
  tab.click("Diary")
  tab.click("Delete entry 3")
  expect tab.is_visible(
    "Without that unpicking, the motif would have more stitches than its count. Delete any that were logged since, or raise the count."
  )
}

test "an unpicking that keeps a motif out of two lots is explained" {
  var diary = begun_rose()
  _ = buy(edit diary, "B", 8000, shade: 1)
  log(edit diary, january(2), :opened(SkeinId(2)))
  log(edit diary, january(2), :stitched(rose, SkeinId(2), 50, :satin, 2))
  log(edit diary, january(3), :unpicked(rose, 150))
  tab = open_with(diary)
  tab.click("Diary")
  tab.click("Delete entry 5")
  expect tab.is_visible(
    "Without that unpicking, the motif would have stitches in two lots. Delete any that were logged since first."
  )
}

test "a later entry is blamed for a refused deletion just when one is in the way" {
  var diary = begun_rose()
  for event in [
    Event.unpicked(rose, 80),
    :measured(skein_a, 5000, true),
    :stitched(rose, skein_a, 30, :satin, 2),
    :unpicked(rose, 40),
    :measured(skein_a, 0, true),
  ] {
    log(edit diary, january(2), event)
  }

  diary.motifs[rose].stitches = each(10, 50, 300)
  at = each(0..7)
  tab = open_with(diary)
  tab.click("Diary")
  tab.click("Delete entry {at + 1}")
  is_sent = tab.is_visible("A later entry depends on that one, so delete the later one first.")

  // With room for any count, only the later entries can stand in the way.
  diary.motifs[rose].stitches = 1000
  _ = diary.entries.remove(at)
  expect is_sent == (Tally.of(diary) fails _)
}

test "a double click deletes one entry" {
  var diary = begun_rose()
  for count in [11, 12, 13] {
    log(edit diary, january(2), :stitched(rose, skein_a, count, :satin, 2))
  }

  tab = open_with(diary)
  tab.click("Diary")
  tab.double_click("Delete entry 4")
  expect tab.texts(css("tbody td:nth-child(2)"))[..2]
    == ["13 stitches on Rose", "11 stitches on Rose"]
}

test "an entry that's written just after midnight has the new day" {
  tab = open_blank_tab()
  tab.set_time_zone("UTC")

  // The page looks at the calendar every ten minutes, and last does so at 23:55.
  wait(14h + 55m)
  tab.visit("/")
  wait(7m)
  log_stitches(tab, "5")
  tab.click("Diary")
  expect tab.texts(css("tbody tr:first-of-type td"))[0] == "Mar 2, 2027"
}
