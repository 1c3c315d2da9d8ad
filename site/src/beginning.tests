// The warning before a motif is begun from a skein that would leave some motif short.
import test_tabs { BrowserTab, css }
import ./pages { log_stitches, open_with, standings }
import ./rules/diary { Diary }
import ./rules/fixtures { add_commission, bare_banner, draw, lot_a, sew }

with test_tabs

fn warnings(tab: BrowserTab) -> List<Text> { tab.texts(css(".log .warning")) }

fn show(tab: BrowserTab, commission: Str) { tab.click(css(".commission", showing: commission)) }

// Rose lacks only some of its spare.
fn short_rose_and_later_daisy(labels: [Str]) -> Diary {
  var diary = bare_banner(labels)
  sew(edit diary, draw(edit diary, "Rose", 750, 20, 20), lot_a, 100)
  _ = draw(edit diary, "Daisy", 500, 20, 20, commission: add_commission(edit diary, "Cushion", 30))
  diary
}

test "a begun motif that's short already is named if it would be shorter, and she may still log" {
  tab = open_with(short_rose_and_later_daisy(["A", "B"]))
  show(tab, "Banner")
  expect standings(tab) == ["15 cm short in lot A"]
  show(tab, "Cushion")
  tab.type("From", "1")
  expect warnings(tab) == [
    "The plan has this motif in lot B. Beginning it from this skein would leave Rose shorter than before.",
  ]
  log_stitches(tab, "10")
  show(tab, "Banner")
  expect standings(tab) == ["5.6 m short in lot A"]
}

test "it isn't named for a skein of another lot" {
  tab = open_with(short_rose_and_later_daisy(["A", "B", "C"]))
  show(tab, "Cushion")
  expect tab.value("From") == "2" and warnings(tab).is_empty()
  tab.type("From", "3")
  expect warnings(tab) == [
    "The plan has this motif in lot B. Beginning it from this skein leaves nothing else short, but a change of lot may show more.",
  ]
}
