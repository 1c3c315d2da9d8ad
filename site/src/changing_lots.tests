// A skein that's filed under the wrong lot, or a whole lot that has the wrong number.
import json
import random
import test_tabs { BrowserTab, css, open_blank_tab, open_tab }
import ./pages {
  log_stitches, motif_figures, open_with, problems, shopping_list, skein_choices, standings,
}
import ./rules/diary { Diary, Lot }
import ./rules/edits
import ./rules/fixtures {
  add_commission, bare_banner, box_of, draw, january, lot_b, red, sew, skein_a, skein_b,
}
import ./rules/units { LotId, MotifId, SkeinId }
import ./store

with test_tabs

fn change_lot(tab: BrowserTab, skein: Str, lot: Str, shade: Str? = none) {
  tab.click("Thread box")
  tab.click("Change lot of {skein}")
  tab.type("Dye lot", lot)
  if shade is some(choice) { tab.click(choice) }
  tab.click("Save")
}

fn thread_box(tab: BrowserTab) -> List<Text> {
  tab.click("Thread box")
  tab.texts(css(".lot :is(h4, header small, .name > *)"))
}

const sealed = "sealed, 8.0 m"

test "a skein joins a lot that's in the box, in the order that it was added" {
  var diary = box_of([("A", 2), ("B", 1)])
  _ = draw(edit diary, "Rose", 1000, 20, 20)

  // This tells lot B's own skein from the one that joins it.
  diary.skeins[SkeinId(3)].length = each(8000, 7000)
  own = "sealed, {diary.skeins[SkeinId(3)].length / 1000}.0 m"
  tab = open_with(diary)
  expect standings(tab) == ["Planned in lot A"]
  change_lot(tab, "skein 2 of lot A", " b")
  expect tab.is_visible("Skein 2 of lot A is now skein 1 of lot B.")
  expect thread_box(tab) == [
    "Lot A", "True to color", "Skein 1", sealed,
    "Lot B", "True to color", "Skein 1", sealed, "Skein 2", own,
  ]
  expect standings(tab) == ["Planned in lot B"]
  tab.click("Undo")
  expect standings(tab) == ["Planned in lot A"]
}

fn rose_begun_from_one_of_two(stitches: Int) -> Diary {
  var diary = box_of([("A", 2)])
  sew(edit diary, draw(edit diary, "Rose", stitches, 20, 20), SkeinId(1), 300)
  diary
}

test "an open skein takes its stitches to a new lot" {
  tab = open_with(rose_begun_from_one_of_two(700))
  change_lot(tab, "skein 1 of lot A", "C", shade: "Clearly lighter")
  for _ in 0..2 {
    expect standings(tab) == ["Under way in lot C"]
    expect motif_figures(tab) == ["300 of 700 stitches", "needs 4.4 m"]
    expect skein_choices(tab) == ["Skein 1 of lot C (about 5.0 m left)"]
    expect tab.value("From") == "1"
    tab.click("Diary")
    expect tab.texts(css("tbody td:nth-child(4)"))
      == ["Red, skein 1 of lot C", "Red, skein 1 of lot C"]
    expect thread_box(tab) == [
      "Lot A", "True to color", "Skein 1", sealed,
      "Lot C", "Clearly lighter", "Skein 1", "about 5.0 m",
    ]
    tab.reload()
  }
}

test "a begun motif may be left short, and the list then asks for its new lot" {
  tab = open_with(rose_begun_from_one_of_two(1000))
  expect shopping_list(tab) == ["There's nothing to buy."]
  change_lot(tab, "skein 1 of lot A", "C", shade: "Clearly lighter")
  expect standings(tab) == ["2.7 m short in lot C"]
  expect tab.has_text(css(".shortage"), "is begun in lot C, which is 2.7 m short.")
  expect shopping_list(tab) == [
    "If the shop has your lots",
    "Buy 1 skein of 8 m from lot C.",
    "If it hasn't",
    "Buy nothing.",
    "Rose (Banner) will still be short.",
  ]
}

test "a lot that's left with no skeins goes, and one Undo brings it back" {
  var diary = box_of([("A", 1), ("B", 1)])
  diary.lots[lot_b].shade = 2
  _ = draw(edit diary, "Rose", 400, 20, 20)
  _ = draw(edit diary, "Peony", 400, 32, 20)
  tab = open_with(diary)
  list: List<Text> = [
    "If the shop has your lots",
    "Buy 1 skein of 8 m from lot B.",
    "If it hasn't",
    "Buy 2 skeins of 8 m from one new lot.",
  ]
  expect shopping_list(tab) == list
  change_lot(tab, "skein 1 of lot B", "A")
  expect thread_box(tab) == ["Lot A", "True to color", "Skein 1", sealed, "Skein 2", sealed]
  expect standings(tab) == ["Planned in lot A", "Planned in lot A"]
  expect shopping_list(tab) == ["There's nothing to buy."]
  tab.click("Undo")
  expect shopping_list(tab) == list
  expect thread_box(tab) == [
    "Lot A", "True to color", "Skein 1", sealed,
    "Lot B", "Clearly lighter", "Skein 1", sealed,
  ]
}

test "a lot stays for the sake of a skein that's used up" {
  var diary = box_of([("A", 1), ("B", 2)])
  edits.log(edit diary, january(1), :opened(SkeinId(3)))
  edits.log(edit diary, january(2), :measured(SkeinId(3), 0, false))
  tab = open_with(diary)
  change_lot(tab, "skein 1 of lot B", "A")
  expect thread_box(tab) == [
    "Lot A", "True to color", "Skein 1", sealed, "Skein 2", sealed,
    "Lot B", "True to color · 1 skein used up",
  ]
}

test "a finished motif changes lot with its skein, and its neighbor follows" {
  var diary = box_of([("A", 2)])
  sew(edit diary, draw(edit diary, "Bud", 100, 20, 20), SkeinId(1), 100)
  _ = draw(edit diary, "Peony", 300, 32, 20)
  tab = open_with(diary)

  // The table has finished motifs last.
  expect standings(tab) == ["Planned in lot A", "Finished in lot A"]
  change_lot(tab, "skein 1 of lot A", "C")
  expect standings(tab) == ["Planned in lot C", "Finished in lot C"]
}

test "the same lot changes nothing, a blank is refused, and another color's number is a new lot" {
  var diary = box_of([("A", 2)])
  blue = edits.add_color(edit diary, copy diary.colors[red])
  diary.colors[blue].name = "Blue"
  edits.buy(edit diary, Lot { color: blue, label: "7", shade: -1 }, 1, 8000)
  tab = open_with(diary)
  saved = tab.stored(:unsent, "thread-diary")
  tab.click("Thread box")
  tab.click("Change lot of skein 2 of lot A")
  expect tab.value("Dye lot") == "A" and tab.is_visible("It will stay in lot A.")
  tab.click("Save")
  expect tab.count(css("dialog[open]")) == 0
  change_lot(tab, "skein 2 of lot A", " ")
  expect problems(tab)[0].starts_with("Enter the lot number")
  tab.click("Cancel")
  expect tab.is_disabled("Undo") and tab.stored(:unsent, "thread-diary") == saved
  change_lot(tab, "skein 2 of lot A", " 7 ")
  expect thread_box(tab) == [
    "Lot A", "True to color", "Skein 1", sealed,
    "Lot 7", "True to color", "Skein 1", sealed,
    "Lot 7", "A touch darker", "Skein 1", sealed,
  ]
  expect tab.texts(css("[aria-label=Red] h4")) == ["Lot A", "Lot 7"]
}

const in_two_lots = "would be in two lots, with stitches from both this skein and another, and a motif never mixes lots."
const or_delete = "If an entry names the wrong skein, delete that in the Diary."
const or_edit = "If all of this lot's skeins have the wrong number, edit the lot instead."

test "a motif that's from two skeins is named, and the lot can change once it's unpicked" {
  var diary = rose_begun_from_one_of_two(700)
  sew(edit diary, MotifId(1), SkeinId(2), 100)
  tab = open_with(diary)
  change_lot(tab, "skein 2 of lot A", "C")
  expect problems(tab) == [
    "Rose (Banner) {in_two_lots} The lot can change once all of it is unpicked. {or_delete} {or_edit}",
  ]
  tab.click("Cancel")
  expect tab.texts(css(".lot h4")) == ["Lot A"] and tab.is_disabled("Undo")
  tab.click("Worktable")
  log_stitches(tab, "400", button: "Unpick")
  change_lot(tab, "skein 2 of lot A", "C")
  tab.reload()
  expect thread_box(tab) == [
    "Lot A", "True to color", "Skein 1", "about 5.0 m",
    "Lot C", "True to color", "Skein 1", "about 7.0 m",
  ]
}

test "each motif that's in the way is named, even if it's finished, put away or removed" {
  var diary = rose_begun_from_one_of_two(700)
  cushion = add_commission(edit diary, "Cushion", 25)
  bud = draw(edit diary, "Bud", 100, 60, 20)
  poppy = draw(edit diary, "Poppy", 200, 20, 20, commission: cushion)
  for motif in [bud, poppy] {
    for skein in [1, 2] { sew(edit diary, motif, SkeinId(skein), 50) }
  }

  diary.commissions[cushion].is_put_away = true
  (is_removed, cure) = each(
    (false, "The lot can change once all of each is unpicked. {or_delete}"),
    (true, "A motif that you've removed still counts, until its entries are deleted in the Diary."),
  )
  if is_removed { edits.remove_motif(edit diary, bud) }
  tab = open_with(diary)
  change_lot(tab, "skein 1 of lot A", "C")
  expect problems(tab) == ["Bud (Banner) and Poppy (Cushion) {in_two_lots} {cure} {or_edit}"]
}

test "the dialog goes by the diary as it is when she saves, whatever another tab has done" {
  var diary = rose_begun_from_one_of_two(700)
  edits.log(edit diary, january(2), :opened(SkeinId(2)))
  tab = open_with(diary)
  tab.click("Thread box")
  tab.click("Change lot of skein 2 of lot A")
  tab.type("Dye lot", "c")
  tab.click("Clearly darker")
  other = open_tab("/")
  other.type("From", "2")
  log_stitches(other, "10")
  tab.click("Save")
  expect problems(tab)[0].starts_with("Rose (Banner) would be in two lots")
  other.click("Undo")
  change_lot(other, "skein 1 of lot A", "C", shade: "Clearly lighter")
  expect tab.is_visible("It will join lot C.")
  tab.click("Save")
  for each_tab in [tab, other] {
    expect thread_box(each_tab)
      == ["Lot C", "Clearly lighter", "Skein 1", "about 5.0 m", "Skein 2", "about 8.0 m"]
  }
}

test "when a lot goes, another tab keeps its entry and closes its dialogs for that lot" {
  var diary = box_of([("A", 1)])
  sew(edit diary, draw(edit diary, "Rose", 1000, 20, 20), SkeinId(1), 300)
  tab = open_with(diary)
  tab.type("Stitches", "50")
  (editing, refiling) = (open_tab("/?screen=thread"), open_tab("/?screen=thread"))
  editing.click("Edit lot A")
  refiling.click("Change lot of skein 1 of lot A")
  change_lot(open_tab("/"), "skein 1 of lot A", "C")
  tab.click("Log stitches")
  expect skein_choices(tab) == ["Skein 1 of lot C (about 4.5 m left)"]
  for other in [editing, refiling] {
    expect other.count(css("dialog[open]")) == 0
    expect thread_box(other) == ["Lot C", "True to color", "Skein 1", "about 4.5 m"]
  }
}

test "the sample's thread box and the dialog fit a phone" {
  set_time_limit(2m)
  tab = open_blank_tab()
  if each(false, true) { tab.add_touch_screen() }
  tab.resize(360, 740)
  tab.visit("/?screen=thread")
  expect not tab.overflows_horizontally(css("html, .color, .skein, .actions"))
  tab.click("Change lot of skein 2 of lot 4471")
  for lot in ["5120", "9"] {
    tab.type("Dye lot", lot)
    tab.click("Save")
    expect problems(tab)[0].starts_with("Great rose (Rose tablecloth) would be in two lots")
    expect not tab.overflows_horizontally(css("html, dialog[open]"))
    box = tab.bounding_box(css("dialog[open]"))
    expect box.x >= 0.0 and box.x + box.width <= 360.0
  }
}

fn type_lot_number(tab: BrowserTab, lot: Str, number: Str) {
  tab.click("Thread box")
  tab.click(css("[aria-label=Red] [aria-label='Edit lot {lot}']"))
  tab.type("Dye lot", number)
}

test "a mistyped lot joins the right one, though a motif has used two of its skeins" {
  var diary = box_of([("4471", 2), ("4417", 2)])
  rose = draw(edit diary, "Rose", 2000, 20, 20)
  sew(edit diary, rose, SkeinId(3), 800)
  edits.log(edit diary, january(2), :measured(SkeinId(3), 0, true))
  sew(edit diary, rose, SkeinId(4), 100)
  tab = open_with(diary)
  expect standings(tab) == ["5.1 m short in lot 4417"]
  change_lot(tab, "skein 2 of lot 4417", "4471")
  expect problems(tab)[0].starts_with("Rose (Banner) {in_two_lots}")
  expect problems(tab)[0].ends_with(or_edit)
  tab.click("Cancel")
  type_lot_number(tab, "4417", "4471")
  expect tab.texts(css("dialog [role=status]"))
    == ["All of this lot's skeins will join lot 4471, with their stitches, and lot 4417 will go."]
  tab.click("Save lot")
  expect tab.count(css("dialog[open]")) == 0
  expect thread_box(tab) == [
    "Lot 4471", "True to color · 1 skein used up",
    "Skein 4", "about 7.0 m", "Skein 1", sealed, "Skein 2", sealed,
  ]
  expect standings(tab) == ["Under way in lot 4471"]
  expect motif_figures(tab)[0] == "900 of 2,000 stitches"
  expect skein_choices(tab) == ["Skein 4 of lot 4471 (about 7.0 m left)"]
    and tab.value("From") == "4"
  expect shopping_list(tab) == ["There's nothing to buy."]
  tab.click("Undo")
  expect standings(tab) == ["5.1 m short in lot 4417"] and tab.is_disabled("Undo")
}

test "the lot that stays keeps its number and its shade, and another color's is left alone" {
  var diary = bare_banner(["A", "B"])
  diary.lots[lot_b].shade = -2
  blue = edits.add_color(edit diary, copy diary.colors[red])
  diary.colors[blue].name = "Blue"
  edits.buy(edit diary, Lot { color: blue, label: "B", shade: 1 }, 1, 8000)
  sew(edit diary, draw(edit diary, "Rose", 400, 20, 20), skein_a, 100)
  sew(edit diary, draw(edit diary, "Peony", 400, 32, 20), skein_b, 100)
  tab = open_with(diary)
  expect tab.texts(css(".lot-change p")) == ["It's likely to show, since Rose and Peony touch."]
  type_lot_number(tab, "A", " b")
  tab.click("Save lot")
  for _ in 0..2 {
    expect thread_box(tab) == [
      "Lot B", "Clearly darker", "Skein 1", "about 7.0 m", "Skein 2", "about 7.0 m",
      "Lot B", "A touch lighter", "Skein 1", sealed,
    ]
    expect standings(tab) == ["Under way in lot B", "Under way in lot B"]
    expect tab.count(css(".all-clear")) == 1
    tab.press_in("Rose on the cloth", "enter")
    expect tab.value("From") == "1" and skein_choices(tab)[0].starts_with("Skein 1 of lot B")
    tab.reload()
  }
}

test "a lot's own number in another case joins nothing, and its shade can still be changed" {
  tab = open_with(box_of([("A", 1), ("B", 1)]))
  type_lot_number(tab, "A", "b")
  expect tab.count(css("dialog [role=status]")) == 1 and not tab.is_visible("Clearly darker")
  tab.type("Dye lot", " a")
  expect tab.count(css("dialog [role=status]")) == 0
  tab.click("Clearly darker")
  tab.click("Save lot")
  expect thread_box(tab)
    == ["Lot a", "Clearly darker", "Skein 1", sealed, "Lot B", "True to color", "Skein 1", sealed]
}

test "a join goes by the diary as it is when she saves, and closes another tab's dialog" {
  tab = open_with(box_of([("A", 1), ("B", 1)]))
  type_lot_number(tab, "A", "C")
  (other, editing) = (open_tab("/"), open_tab("/"))
  type_lot_number(editing, "A", "D")
  type_lot_number(other, "B", "c")
  other.click("Save lot")
  expect tab.has_text(css("dialog [role=status]"), "will join lot c,")
  tab.click("Save lot")
  for each_tab in [tab, other, editing] {
    expect thread_box(each_tab) == ["Lot c", "True to color", "Skein 1", sealed, "Skein 2", sealed]
  }
}

// Three lots have their skeins in any order, and each has a motif that's stitched from them.
fn worked_box(edit rng: random.Rng) -> Diary {
  var diary = box_of([("A", 1), ("B", 1), ("C", 1)])
  for _, edit lot in diary.lots { lot.shade = rng.below(5) - 2 }
  for x in [20, 32, 90] { _ = draw(edit diary, "Rose", 900, x, 20) }
  for _ in 0..6 {
    edits.add_skeins(edit diary, LotId(1 + rng.below(3)), 1, 8000)
  }

  for id, skein in copy diary.skeins {
    if rng.below(3) == 0 { continue }
    sew(edit diary, MotifId(Int(skein.lot)), id, 100)
    if rng.below(2) == 0 {
      edits.log(edit diary, january(3), :measured(id, 3000 * rng.below(3), true))
    }
  }

  diary
}

fn saved_diary(tab: BrowserTab) -> Diary? {
  store.read_saved(try tab.stored(:unsent, "thread-diary"))?.diary
}

test "whatever has been stitched, any lot can join any other, and nothing else changes" {
  var rng = random.new(each(0..12))
  diary = worked_box(edit rng)
  at = rng.below(3)
  (from, to) = (LotId(1 + at), LotId(1 + (at + 1 + rng.below(2)) % 3))
  tab = open_with(diary)
  type_lot_number(tab, diary.lots[from].label, "{diary.lots[to].label.lower_ascii()} ")
  tab.click("Save lot")
  var joined = copy diary
  joined.lots.retain((id, _) => id != from)
  for _, edit skein in joined.skeins {
    if skein.lot == from { skein.lot = to }
  }

  // JSON has the lots and the skeins in their order, which `==` would overlook.
  expect saved_diary(tab).map(it => json.encode(it)) == json.encode(joined)
  tab.click("Undo")
  expect saved_diary(tab).map(it => json.encode(it)) == json.encode(diary)
}
