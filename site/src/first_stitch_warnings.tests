// What the log form says before a motif is begun: which motifs a first stitch from the skein in
// From would leave short, and which patches it would spoil.
import json
import random
import test_tabs { BrowserTab, css }
import ./pages {
  log_stitches, motif_figures, motif_standing, open_with, pick_commission, standings,
}
import ./rules/diary { Diary, Event }
import ./rules/edits { log }
import ./rules/fixtures {
  add_commission, add_tied_patch, banner, bare_banner, buy, draw, january, one_rose, rose,
  rose_and_peony, sew, skein_a,
}
import ./rules/forecast { Forecast }
import ./rules/plain_patches { lacks }
import ./rules/units { CommissionId, MotifId, SkeinId }
import ./store { Saved }

with test_tabs

fn warnings(tab: BrowserTab) -> List<Text> { tab.texts(css(".log .warning")) }

test "she's warned before she begins a motif outside the plan" {
  var diary = one_rose()
  _ = draw(edit diary, "Peony", 700, 100, 45)
  _ = buy(edit diary, "B", 4000, shade: 1)
  log(edit diary, january(1), :opened(skein_a))
  tab = open_with(diary)
  expect tab.texts(css(".log [role=status]")) == ["Open a skein of lot B to begin this motif."]
  tab.type("From", "1")
  expect tab.texts(css(".log [role=status]"))
    == ["The plan has this motif in lot B. Beginning it from this skein would leave Peony short."]
  tab.click("Open a skein…")
  expect not tab.is_checked("Skein 1 of lot A is used up")
  tab.click("Open it")
  expect tab.value("From") == "2" and tab.count(css(".log [role=status]")) == 0
}

test "that warning goes when another tab begins the motif, or uses up the skein" {
  var diary = one_rose()
  _ = draw(edit diary, "Peony", 700, 100, 45)
  _ = buy(edit diary, "B", 4000, shade: 1)
  log(edit diary, january(1), :opened(skein_a))
  log(edit diary, january(1), :opened(SkeinId(2)))
  tab = open_with(diary)
  tab.type("From", "1")
  expect warnings(tab).size == 1
  event = each(diary.new_stitches(rose, SkeinId(2), 5), Event.measured(skein_a, 0, false))
  log(edit diary, january(2), event)
  tab.store(:unsent, "thread-diary", json.encode(Saved { diary }))
  expect warnings(tab).is_empty() and tab.value("From") == "2"
}

// Rose lacks only some of its spare.
fn short_rose_and_later_daisy(labels: [Str]) -> Diary {
  var diary = bare_banner(labels)
  sew(edit diary, draw(edit diary, "Rose", 750, 20, 20), skein_a, 100)
  _ = draw(edit diary, "Daisy", 500, 20, 20, commission: add_commission(edit diary, "Cushion", 30))
  diary
}

test "a begun motif that's short already is named if it would be shorter, and she may still log" {
  tab = open_with(short_rose_and_later_daisy(["A", "B"]))
  pick_commission(tab, "Banner")
  expect standings(tab) == ["15 cm short in lot A"]
  pick_commission(tab, "Cushion")
  tab.type("From", "1")
  expect warnings(tab) == [
    "The plan has this motif in lot B. Beginning it from this skein would leave Rose shorter than before.",
  ]
  log_stitches(tab, "10")
  pick_commission(tab, "Banner")
  expect standings(tab) == ["5.6 m short in lot A"]
}

test "it isn't named for a skein of another lot" {
  tab = open_with(short_rose_and_later_daisy(["A", "B", "C"]))
  pick_commission(tab, "Cushion")
  expect tab.value("From") == "2" and warnings(tab).is_empty()
  tab.type("From", "3")
  expect warnings(tab) == [
    "The plan has this motif in lot B. Beginning it from this skein leaves nothing else short, but a change of lot may show more.",
  ]
}

test "those that would be short are told from those that would be shorter" {
  var diary = short_rose_and_later_daisy(["A", "B"])
  diary.motifs[MotifId(2)].stitches = 700
  tab = open_with(diary)
  pick_commission(tab, "Cushion")
  tab.type("From", "1")
  expect warnings(tab) == [
    "The plan has this motif in lot B. Beginning it from this skein would leave Daisy short, and Rose shorter than before.",
  ]
}

test "she's warned on the planned lot too, of a motif that the plan would then leave out" {
  var diary = bare_banner(["A", "B"])
  _ = draw(edit diary, "Rose", 550, 80, 40)
  _ = draw(edit diary, "Bud", 350, 30, 60)
  _ = draw(edit diary, "Peony", 550, 90, 50)
  _ = draw(edit diary, "Daisy", 200, 20, 40, commission: add_commission(edit diary, "Cushion", 30))
  tab = open_with(diary)
  expect standings(tab) == ["Planned in lot A", "Planned in lot B", "Not covered"]
  pick_commission(tab, "Cushion")
  expect standings(tab) == ["Planned in lot B"] and tab.value("From") == "2"
  expect warnings(tab) == ["Beginning it from this skein would leave Rose short."]
  log_stitches(tab, "10")
  pick_commission(tab, "Banner")
  expect standings(tab) == ["Not covered", "Planned in lot A", "Not covered"]
}

// Two commissions want about all that two or three lots have, and some of their motifs are begun.
fn tight_box(edit rng: random.Rng) -> Diary {
  var diary = bare_banner(["A", "B", "C"][..2 + rng.below(2)])
  _ = add_commission(edit diary, "Cushion", 30)
  for name in ["Rose", "Bud", "Peony", "Daisy", "Poppy"] {
    (commission, stitches) = (CommissionId(1 + rng.below(2)), 50 * (3 + rng.below(14)))
    id = draw(edit diary, name, stitches, rng.below(121), rng.below(60), commission: commission)
    if rng.below(4) == 0 {
      sew(edit diary, id, SkeinId(1 + rng.below(diary.skeins.size)), 100)
    }
  }

  diary
}

// Those that would lack more thread than they do, and the motif itself if it would lack any.
fn harmed_by(before: Forecast, motif: MotifId, skein: SkeinId) -> List<MotifId> {
  var diary = copy before.diary
  sew(edit diary, motif, skein, 1)
  after = Forecast.of(diary)
  diary.motifs.keys()
    .filter(id => lacks(after, id) > if id == motif { 0 } else { lacks(before, id) })
}

fn is_harmful_as_planned(forecast: Forecast) -> Bool {
  forecast.diary.motifs.any(
    (id, _) => forecast.diary.skeins.any(
      (skein, it) => forecast.standing(id) == :planned(it.lot)
        and not harmed_by(forecast, id, skein).is_empty()
    )
  )
}

test "the form names just the motifs that a first stitch would make short, or shorter" {
  set_time_limit(2m)
  var rng = random.new(each(0..30)), diary = tight_box(edit rng)

  // Few boxes have a plan that does harm when it's followed, so those are looked for.
  if rng.below(4) == 0 {
    while not is_harmful_as_planned(Forecast.of(diary)) { diary = tight_box(edit rng) }
  }

  before = Forecast.of(diary)
  tab = open_with(diary)
  for id, motif in diary.motifs.filter((id, _) => before.done(id) == 0) {
    pick_commission(tab, diary.commissions[motif.commission].name)
    tab.press_in("{motif.name} on the cloth", "enter")
    for skein in diary.skeins.keys() {
      tab.type("From", "{Int(skein)}")
      said = warnings(tab).filter(it => not it.contains("would spoil")).join(" ")
      harmed = harmed_by(before, id, skein)
      expect diary.motifs.filter((_, it) => said.contains(it.name)).keys() == harmed
      is_planned = before.standing(id).lot() == diary.skeins[skein].lot
      expect said.contains("nothing else short") == (harmed.is_empty() and not is_planned)
      expect said.is_empty() == (harmed.is_empty() and is_planned)
    }
  }
}

fn spoils(patch: Str) -> Text {
  "Beginning it from this skein would spoil {patch}, which can still be kept in one lot."
}

test "she's warned even in the planned lot, and may still log it" {
  tab = open_with(rose_and_peony(["A"], 700))
  expect motif_standing(tab) == ["Planned in lot A"]
  expect warnings(tab) == [spoils("Rose and Peony (Banner)")]
  log_stitches(tab, "100")
  expect motif_figures(tab) == ["100 of 700 stitches", "needs 6.6 m"] and warnings(tab).is_empty()
}

test "there's no warning if the other motif is well apart, or the lot can finish both" {
  diary = each(rose_and_peony(["A"], 700, peony_x: 44), rose_and_peony(["A"], 350))
  expect warnings(open_with(diary)).is_empty()
}

test "she's warned of a patch in another commission, whose thread the motif would take" {
  var diary = bare_banner(["A"])
  _ = draw(edit diary, "Star", 400, 20, 20)
  cushion = add_commission(edit diary, "Cushion", 25)
  sew(edit diary, draw(edit diary, "Bud", 300, 20, 20, commission: cushion), skein_a, 300)
  _ = draw(edit diary, "Peony", 400, 32, 20, commission: cushion)
  tab = open_with(diary)
  pick_commission(tab, "Banner")
  expect warnings(tab) == [spoils("Bud and Peony (Cushion)")]
}

test "the warning follows the skein in From, even for a motif of one stitch" {
  var diary = bare_banner(["A", "B"])
  add_tied_patch(edit diary, "Peony", each(300, 1), banner)
  tab = open_with(diary)
  tab.click("Peony")
  expect tab.value("From") == "1" and warnings(tab).is_empty()
  tab.type("From", "2")
  expect warnings(tab)[1..] == [spoils("Bud and Peony (Banner)")]
}

test "there's no warning of a patch that's passed over already" {
  var diary = bare_banner(["A", "B"])
  add_tied_patch(edit diary, "Peony", 700, banner)
  tab = open_with(diary)
  tab.click("Peony")
  expect tab.value("From") == "2" and warnings(tab).is_empty()
}

test "a motif that would be short is named before a patch that would be spoiled" {
  var diary = bare_banner(["A", "B"])
  add_tied_patch(edit diary, "Peony", 300, banner)
  _ = draw(edit diary, "Rose", 700, 90, 60)
  tab = open_with(diary)
  expect standings(tab) == ["Planned in lot A", "Planned in lot B", "Finished in lot A"]
  tab.click("Peony")
  expect tab.value("From") == "1" and warnings(tab).is_empty()
  tab.type("From", "2")
  expect warnings(tab) == [
    "The plan has this motif in lot A. Beginning it from this skein would leave Rose short.",
    spoils("Bud and Peony (Banner)"),
  ]
}
