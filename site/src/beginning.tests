// The warning before a motif is begun from a skein that would leave some motif short.
import random
import test_tabs { BrowserTab, css }
import ./pages { log_stitches, open_with, standings }
import ./rules/diary { Diary }
import ./rules/fixtures { add_commission, bare_banner, draw, lot_a, sew }
import ./rules/forecast { Forecast }
import ./rules/plain_patches { lacks }
import ./rules/units { CommissionId, LotId, MotifId }

with test_tabs

fn warnings(tab: BrowserTab) -> List<Text> { tab.texts(css(".log .warning")) }

fn show(tab: BrowserTab, commission: Str) { tab.click(css(".commission", showing: commission)) }

// Rose lacks only some of its spare.
fn short_rose_and_later_daisy(labels: [Str]) -> Diary {
  var diary = bare_banner(labels)
  sew(edit diary, draw(edit diary, "Rose", 750, 20, 20), lot_a, 100)
  _ = draw(edit diary, "Daisy", 500, 20, 20, commission: add_commission(edit diary, "Cushion", 30))
  diary
}

test "a begun motif that's short already is named if it would be shorter, and she may still log" {
  tab = open_with(short_rose_and_later_daisy(["A", "B"]))
  show(tab, "Banner")
  expect standings(tab) == ["15 cm short in lot A"]
  show(tab, "Cushion")
  tab.type("From", "1")
  expect warnings(tab) == [
    "The plan has this motif in lot B. Beginning it from this skein would leave Rose shorter than before.",
  ]
  log_stitches(tab, "10")
  show(tab, "Banner")
  expect standings(tab) == ["5.6 m short in lot A"]
}

test "it isn't named for a skein of another lot" {
  tab = open_with(short_rose_and_later_daisy(["A", "B", "C"]))
  show(tab, "Cushion")
  expect tab.value("From") == "2" and warnings(tab).is_empty()
  tab.type("From", "3")
  expect warnings(tab) == [
    "The plan has this motif in lot B. Beginning it from this skein leaves nothing else short, but a change of lot may show more.",
  ]
}

test "those that would be short are told from those that would be shorter" {
  var diary = short_rose_and_later_daisy(["A", "B"])
  diary.motifs[MotifId(2)].stitches = 700
  tab = open_with(diary)
  show(tab, "Cushion")
  tab.type("From", "1")
  expect warnings(tab) == [
    "The plan has this motif in lot B. Beginning it from this skein would leave Daisy short, and Rose shorter than before.",
  ]
}

test "she's warned on the planned lot too, of a motif that the plan would then leave out" {
  var diary = bare_banner(["A", "B"])
  _ = draw(edit diary, "Rose", 550, 80, 40)
  _ = draw(edit diary, "Bud", 350, 30, 60)
  _ = draw(edit diary, "Peony", 550, 90, 50)
  _ = draw(edit diary, "Daisy", 200, 20, 40, commission: add_commission(edit diary, "Cushion", 30))
  tab = open_with(diary)
  expect standings(tab) == ["Planned in lot A", "Planned in lot B", "Not covered"]
  show(tab, "Cushion")
  expect standings(tab) == ["Planned in lot B"] and tab.value("From") == "2"
  expect warnings(tab) == ["Beginning it from this skein would leave Rose short."]
  log_stitches(tab, "10")
  show(tab, "Banner")
  expect standings(tab) == ["Not covered", "Planned in lot A", "Not covered"]
}

// Two commissions want about all that two or three lots have, and some of their motifs are begun.
fn tight_box(edit rng: random.Rng) -> Diary {
  var diary = bare_banner(["A", "B", "C"][..2 + rng.below(2)])
  _ = add_commission(edit diary, "Cushion", 30)
  for name in ["Rose", "Bud", "Peony", "Daisy", "Poppy"] {
    (commission, stitches) = (CommissionId(1 + rng.below(2)), 50 * (3 + rng.below(14)))
    id = draw(edit diary, name, stitches, rng.below(121), rng.below(60), commission: commission)
    if rng.below(4) == 0 {
      sew(edit diary, id, LotId(1 + rng.below(diary.lots.size)), 100)
    }
  }

  diary
}

// Those that would lack more thread than they do, and the motif itself if it would lack any.
fn harmed_by(before: Forecast, motif: MotifId, lot: LotId) -> List<MotifId> {
  var diary = copy before.diary
  sew(edit diary, motif, lot, 1)
  after = Forecast.of(diary)
  diary.motifs.keys()
    .filter(id => lacks(after, id) > if id == motif { 0 } else { lacks(before, id) })
}

fn is_harmful_as_planned(forecast: Forecast) -> Bool {
  forecast.diary.motifs.any(
    (id, _) => forecast.standing(id) is :planned(lot)
      and not harmed_by(forecast, id, lot).is_empty()
  )
}

test "the form names just the motifs that a first stitch would make short, or shorter" {
  set_time_limit(2m)
  var rng = random.new(each(0..30)), diary = tight_box(edit rng)

  // Few boxes have a plan that does harm when it's followed, so those are looked for.
  if rng.below(4) == 0 {
    while not is_harmful_as_planned(Forecast.of(diary)) { diary = tight_box(edit rng) }
  }

  before = Forecast.of(diary)
  tab = open_with(diary)
  for id, motif in diary.motifs.filter((id, _) => before.done(id) == 0) {
    show(tab, diary.commissions[motif.commission].name)
    tab.press_in("{motif.name} on the cloth", "enter")
    for lot in diary.lots.keys() {
      tab.type("From", "{Int(lot)}")
      said = warnings(tab).filter(it => not it.contains("would spoil")).join(" ")
      harmed = harmed_by(before, id, lot)
      expect diary.motifs.filter((_, it) => said.contains(it.name)).keys() == harmed
      is_planned = before.standing(id).lot() == lot
      expect said.contains("nothing else short") == (harmed.is_empty() and not is_planned)
      expect said.is_empty() == (harmed.is_empty() and is_planned)
    }
  }
}
