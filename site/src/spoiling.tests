// The warning before a motif is begun from a skein that would spoil a patch.
import test_tabs { BrowserTab, css }
import ./pages { log_stitches, motif_figures, open_with, standings }
import ./rules/fixtures {
  add_commission, add_tied_patch, banner, bare_banner, draw, lot_a, rose_and_peony, sew,
}

with test_tabs

fn warnings(tab: BrowserTab) -> List<Text> { tab.texts(css(".log .warning")) }

fn spoils(patch: Str) -> Text {
  "Beginning it from this skein would spoil {patch}, which can still be kept in one lot."
}

test "she's warned even in the planned lot, and may still log it" {
  tab = open_with(rose_and_peony(["A"], 700))
  expect tab.texts(css("#motif-panel .standing")) == ["Planned in lot A"]
  expect warnings(tab) == [spoils("Rose and Peony (Banner)")]
  log_stitches(tab, "100")
  expect motif_figures(tab) == ["100 of 700 stitches", "needs 6.6 m"] and warnings(tab).is_empty()
}

test "there's no warning if the other motif is well apart, or the lot can finish both" {
  diary = each(rose_and_peony(["A"], 700, peony_x: 44), rose_and_peony(["A"], 350))
  expect warnings(open_with(diary)).is_empty()
}

test "she's warned of a patch in another commission, whose thread the motif would take" {
  var diary = bare_banner(["A"])
  _ = draw(edit diary, "Star", 400, 20, 20)
  cushion = add_commission(edit diary, "Cushion", 25)
  sew(edit diary, draw(edit diary, "Bud", 300, 20, 20, commission: cushion), lot_a, 300)
  _ = draw(edit diary, "Peony", 400, 32, 20, commission: cushion)
  tab = open_with(diary)
  tab.click(css(".commission", showing: "Banner"))
  expect warnings(tab) == [spoils("Bud and Peony (Cushion)")]
}

test "the warning follows the skein in From, even for a motif of one stitch" {
  var diary = bare_banner(["A", "B"])
  add_tied_patch(edit diary, "Peony", each(300, 1), banner)
  tab = open_with(diary)
  tab.click("Peony")
  expect tab.value("From") == "1" and warnings(tab).is_empty()
  tab.type("From", "2")
  expect warnings(tab)[1..] == [spoils("Bud and Peony (Banner)")]
}

test "there's no warning of a patch that's passed over already" {
  var diary = bare_banner(["A", "B"])
  add_tied_patch(edit diary, "Peony", 700, banner)
  tab = open_with(diary)
  tab.click("Peony")
  expect tab.value("From") == "2" and warnings(tab).is_empty()
}

test "a motif that would be short is named before a patch that would be spoiled" {
  var diary = bare_banner(["A", "B"])
  add_tied_patch(edit diary, "Peony", 300, banner)
  _ = draw(edit diary, "Rose", 700, 90, 60)
  tab = open_with(diary)
  expect standings(tab) == ["Planned in lot A", "Planned in lot B", "Finished in lot A"]
  tab.click("Peony")
  expect tab.value("From") == "1" and warnings(tab).is_empty()
  tab.type("From", "2")
  expect warnings(tab) == [
    "The plan has this motif in lot A. Beginning it from this skein would leave Rose short.",
    spoils("Bud and Peony (Banner)"),
  ]
}
