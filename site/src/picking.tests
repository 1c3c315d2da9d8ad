// Which motif a press on the cloth goes to, where several reach.
import random
import test_tabs { BrowserTab, css }
import ./pages { open_with, place }
import ./rules/diary { Diary, Motif, Shape, Spot }
import ./rules/edits
import ./rules/fixtures { bare_banner, satin }

with test_tabs

fn add(edit diary: Diary, name: Str, shape: Shape, spot: Spot) {
  _ = edits.add_motif(edit diary, Motif { ..satin(name, 100, 0, 0), shape, spot })
}

fn in_the_hoop(tab: BrowserTab) -> Text { tab.texts(css("#motif-panel h2")).join("") }

fn click_at(tab: BrowserTab, x: F64, y: F64) {
  tab.point_at(css("#cloth"), x, y)
  tab.pointer_down()
  tab.pointer_up()
}

// Either may have been added first, and either may be in the hoop.
fn open_berry_and_stem(is_berry_first: Bool, picked: Str) -> BrowserTab {
  var diary = bare_banner(["A"])
  berry = Spot { x: 48, y: 45, radius: 4 }
  if is_berry_first { add(edit diary, "Berry", :berries, berry) }
  add(edit diary, "Stem", :sprig, Spot { x: 60, y: 45, radius: 20 })
  if not is_berry_first { add(edit diary, "Berry", :berries, berry) }
  tab = open_with(diary)
  tab.press_in("{picked} on the cloth", "enter")
  tab
}

test "a click or a tap picks a small motif beside a larger one" {
  tab = open_berry_and_stem(each(true, false), each("Stem", "Berry"))
  is_touch = each(false, true)
  for (x, name) in [(48.0, "Berry"), (60.0, "Stem"), (48.0, "Berry")] {
    if is_touch {
      tab.finger_down(css("#cloth"), x, 45.0)
      tab.finger_up()
    } else {
      click_at(tab, x, 45.0)
    }

    expect in_the_hoop(tab) == name
  }
}

test "a drag moves the small one, and leaves the larger where it is" {
  tab = open_berry_and_stem(each(true, false), each("Stem", "Berry"))
  tab.point_at(css("#cloth"), 48.0, 45.0)
  tab.pointer_down()
  tab.point_at(css("#cloth"), 32.0, 45.0)
  tab.pointer_up()
  expect place(tab, "Berry") == "translate(32 45)" and place(tab, "Stem") == "translate(60 45)"
}

test "the Tab key goes from the largest motif to the smallest, and else in the order of adding" {
  var diary = bare_banner(["A"])
  add(edit diary, "Berry", :berries, Spot { x: 20, y: 20, radius: 4 })
  add(edit diary, "Stem", :sprig, Spot { x: 60, y: 45, radius: 20 })
  add(edit diary, "Rose", :rose, Spot { x: 100, y: 20, radius: 6 })
  add(edit diary, "Peony", :rose, Spot { x: 100, y: 70, radius: 6 })
  tab = open_with(diary)
  tab.focus("Stem on the cloth")
  for name in ["Rose", "Peony", "Berry"] {
    tab.press("tab")
    tab.press("enter")
    expect in_the_hoop(tab) == name
  }
}

// How far inside a motif's reach a point is.
fn depth(spot: Spot, x: F64, y: F64) -> F64 {
  F64(spot.radius) - (x - F64(spot.x)).hypot(y - F64(spot.y))
}

test "of all that reach a point, a click picks the smallest, and then the one added last" {
  set_time_limit(2m)
  var rng = random.new(each(0..6)), diary = bare_banner(["A"])
  for number in 1..=8 {
    radius = [4, 8, 8, 20][rng.below(4)]
    spot = Spot { x: 48 + rng.below(25), y: 33 + rng.below(25), radius }
    add(edit diary, "Motif {number}", :rose, spot)
  }

  tab = open_with(diary)
  motifs = diary.motifs.values()
  for _ in 0..25 {
    (x, y) = (F64(45 + rng.below(31)), F64(30 + rng.below(31)))

    // A pointer lands on a whole pixel, so on a motif's very edge it could be either side.
    if motifs.any(it => depth(it.spot, x, y).abs() < 0.3) { continue }
    reaching = motifs.filter(it => depth(it.spot, x, y) > 0.0)
    smallest = reaching.map(it => it.spot.radius).min() else continue
    click_at(tab, x, y)
    expect reaching.last_where(it => it.spot.radius == smallest)?.name == in_the_hoop(tab)
  }
}
