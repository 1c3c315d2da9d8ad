// What becomes of a color's open skeins when she opens another.
import test_tabs { BrowserTab, css, open_tab }
import ./pages { open_with, problems, skein_choices }
import ./rules/diary { Diary }
import ./rules/edits
import ./rules/fixtures { buy, january, lot_a, one_rose, rose, skein_a }
import ./rules/units { SkeinId, StitchCount }

with test_tabs

// Which of the two answers are chosen for a skein.
fn chosen(tab: BrowserTab, skein: Str) -> List<Text> {
  answers: List<Text> = ["used up", "still in use"]
  answers.filter(answer => tab.is_checked("{skein} is {answer}"))
}

test "opening a skein for a second hoop doesn't write off the first" {
  tab = open_tab("/?screen=thread")
  tab.click("Open skein 4 of lot 2208")
  expect tab.texts(css("dialog legend")) == ["Skein 3 of lot 2208 (about 7.6 m left)"]
  tab.click("Open it")
  expect problems(tab) == ["Choose used up or still in use for skein 3 of lot 2208."]
  expect tab.attribute(css("[aria-label=Undo]"), "disabled") is not none
  tab.click("Skein 3 of lot 2208 is still in use")
  expect problems(tab).is_empty()
  tab.click("Open it")
  expect tab.texts(css(".skein:has([aria-label^=Measure][aria-label$='2208']) .name > *"))
    == ["Skein 3", "about 7.6 m", "Skein 4", "about 8.0 m"]
  tab.click("Worktable")
  expect tab.texts(css(".shortage h3")) == ["Old gold runs short"]
}

// A lot of two skeins, with this many of a rose's 900 stitches made from the first.
fn two_skeins(done: StitchCount) -> Diary {
  var diary = one_rose()
  diary.motifs[rose].stitches = 900
  edits.add_skeins(edit diary, lot_a, 1, 8000)
  edits.log(edit diary, january(1), :opened(skein_a))
  edits.log(edit diary, january(1), :stitched(rose, skein_a, done, :satin, 2))
  diary
}

test "a skein of the same lot starts as used up only with 1 m or less, on either screen" {
  (done, left) = each((850, "0 m"), (700, "1.0 m"), (699, "1.0 m"), (690, "1.1 m"))
  tab = open_with(two_skeins(done))
  if each(false, true) {
    tab.click("Open a skein…")
  } else {
    tab.click("Thread box")
    tab.click("Open skein 2 of lot A")
  }

  expect tab.texts(css("dialog legend")) == ["Skein 1 of lot A (about {left} left)"]
  if done >= 700 {
    expect chosen(tab, "Skein 1 of lot A") == ["used up"]
    tab.click("Open it")
    tab.click("Diary")
    expect tab.texts(css("tbody td:nth-child(2)"))[..2] == ["Opened a skein", "Used up a skein"]
  } else {
    expect chosen(tab, "Skein 1 of lot A").is_empty()
    tab.click("Open it")
    expect problems(tab) == ["Choose used up or still in use for skein 1 of lot A."]
    tab.click("Cancel")
    expect tab.is_disabled("Undo")
  }
}

test "each skein that needs an answer is named, and a nearly empty one can be kept" {
  var diary = two_skeins(750)
  edits.add_skeins(edit diary, lot_a, 2, 8000)
  for id in [2, 3] { edits.log(edit diary, january(2), :opened(SkeinId(id))) }
  tab = open_with(diary)
  tab.click("Open a skein…")
  tab.click("Skein 1 of lot A is still in use")
  tab.click("Open it")
  expect problems(tab)
    == ["Choose used up or still in use for skein 2 of lot A and skein 3 of lot A."]
  tab.click("Skein 2 of lot A is used up")
  tab.click("Open it")
  expect problems(tab) == ["Choose used up or still in use for skein 3 of lot A."]
  tab.click("Skein 3 of lot A is still in use")
  tab.click("Open it")
  expect skein_choices(tab) == [
    "Skein 1 of lot A (about 50 cm left)",
    "Skein 3 of lot A (about 8.0 m left)",
    "Skein 4 of lot A (about 8.0 m left)",
  ]
}

test "a skein of another lot than the one picked starts as still in use, however little it has" {
  (done, left) = each((750, "50 cm"), (100, "7.0 m"))
  var diary = two_skeins(done)
  edits.log(edit diary, january(2), :unpicked(rose, done))
  _ = buy(edit diary, "B", 8000, shade: 1)
  tab = open_with(diary)
  tab.click("Open a skein…")
  tab.type("Skein", "2")
  expect not tab.is_checked("Skein 1 of lot A is still in use")
  tab.type("Skein", "3")
  expect tab.texts(css("dialog legend")) == ["Skein 1 of lot A (about {left} left)"]
  expect chosen(tab, "Skein 1 of lot A") == ["still in use"]
  tab.click("Open it")
  expect skein_choices(tab)
    == ["Skein 1 of lot A (about {left} left)", "Skein 1 of lot B (about 8.0 m left)"]
}

test "a skein needs an answer if another tab gives it thread back while she's being asked" {
  first = open_with(two_skeins(750))
  first.click("Open a skein…")
  expect chosen(first, "Skein 1 of lot A") == ["used up"]
  open_tab("/?screen=diary").click("Delete entry 2")
  expect chosen(first, "Skein 1 of lot A").is_empty()
  first.click("Open it")
  expect problems(first) == ["Choose used up or still in use for skein 1 of lot A."]
}

test "a measurement that's blank, or too small to record, doesn't use a skein up" {
  tab = open_with(two_skeins(100))
  tab.click("Measure or use up…")
  tab.press("enter")
  expect problems(tab) == ["Enter the meters that are left, such as 2.5."]

  // The field itself refuses this one, with the browser's own message.
  tab.type("Meters left", "0.004")
  tab.press("enter")
  tab.click("Cancel")
  expect skein_choices(tab) == ["Skein 1 of lot A (about 7.0 m left)"]
}
