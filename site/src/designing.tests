import json
import test_tabs { css, open_tab }
import ./pages {
  log_stitches, motif_figures, motif_standing, open_with, pick_commission, place, problems,
}
import ./rules/diary { Diary }
import ./rules/edits
import ./rules/fixtures { add_commission, begun_rose, buy, draw, january, lot_a, skein_a }
import ./rules/units { MotifId }
import ./store { Saved }

with test_tabs

test "an empty diary leads from a commission to a planned motif" {
  tab = open_with(Diary())
  tab.click("Add your first commission")
  tab.click("Save commission")
  expect problems(tab) == ["A commission needs a name and a due date."]
  tab.type("Name", "Christening gown")
  tab.click("Save commission")
  tab.click("Add a motif")
  tab.type("Name", "Ivy")
  tab.type("Stitch", "stem")
  tab.type("Strands", "3")
  tab.type("Stitches in all", "500")
  tab.click("Save motif")
  expect problems(tab) == ["A motif needs a name, a color, and from 1 to 1,000,000 stitches."]
  tab.click("New color…")
  tab.type("Color name", "Moss")
  tab.click("Save color")
  tab.click("Save motif")
  expect motif_figures(tab) == ["0 of 500 stitches", "needs 3.3 m"]
  expect motif_standing(tab) == ["Not covered"]
  tab.click("Add skeins of Moss")
  tab.type("Dye lot", "77")
  tab.click("Add to the box")
  expect motif_standing(tab) == ["Planned in lot 77"]
}

test "a stitched motif keeps its color and its stitches, and its thread when it's removed" {
  tab = open_with(begun_rose())
  tab.click("Edit Rose")
  expect tab.is_disabled("Color")
  tab.type("Stitches in all", "99")
  tab.click("Save motif")
  expect problems(tab) == ["More stitches than that are already on the cloth."]
  tab.type("Stitches in all", "400")
  tab.click("Save motif")
  expect motif_figures(tab) == ["100 of 400 stitches", "needs 3.3 m"]
  tab.click("Edit Rose")
  tab.click("Remove")
  expect tab.count(css(".motif, dialog")) == 0
  tab.click("Thread box")
  expect tab.texts(css(".totals dd")) == ["0 m", "7.0 m", "7.0 m"]
}

test "putting a commission away frees its thread, and one that's unstitched can be removed" {
  var diary = begun_rose()
  _ = draw(edit diary, "Poppy", 600, 20, 45, commission: add_commission(edit diary, "Cushion", 30))
  tab = open_with(diary)
  expect tab.count(css(".shortage")) == 1
  tab.click("Edit Banner")
  tab.click("Remove")
  expect problems(tab)[0].starts_with("Thread has gone into this commission")
  tab.click("Put it away, and free its thread")
  tab.click("Save commission")
  expect tab.count(css(".shortage")) == 0 and motif_standing(tab) == ["Put away"]
  pick_commission(tab, "Cushion")
  tab.click("Edit Cushion")
  tab.click("Remove")
  expect tab.texts(css(".commission strong")) == ["Banner"]
  tab.click("Undo")
  expect tab.texts(css(".commission strong")) == ["Cushion", "Banner"]
}

fn three_roses() -> Diary {
  var diary = begun_rose()
  _ = draw(edit diary, "Bud", 400, 40, 45)
  _ = draw(edit diary, "Stray", 400, 70, 45)
  _ = buy(edit diary, "B", 8000, shade: 1)
  diary
}

test "dragging a motif away moves the change of lot to it, in one step of Undo" {
  tab = open_with(three_roses())
  tab.point_at(css("#cloth"), 42.0, 45.0)
  tab.pointer_down()
  tab.point_at(css("#cloth"), 70.0, 30.0)
  tab.point_at(css("#cloth"), 112.0, 20.0)
  tab.pointer_up()
  expect place(tab, "Bud") == "translate(110 20)"
  expect tab.texts(css(".lot-change dd")) == ["Rose and Stray", "Bud"]
  tab.click("Undo")
  expect tab.texts(css(".lot-change dd")) == ["Rose and Bud", "Stray"]
}

test "Escape puts a dragged motif back" {
  tab = open_with(three_roses())
  tab.point_at(css("#cloth"), 40.0, 45.0)
  tab.pointer_down()
  tab.point_at(css("#cloth"), 90.0, 20.0)
  expect place(tab, "Bud") == "translate(90 20)"
  tab.press("escape")
  tab.pointer_up()
  expect place(tab, "Bud") == "translate(40 45)" and tab.is_disabled("Undo")
}

test "the arrow keys move a motif as far as the cloth's edge" {
  tab = open_with(begun_rose())
  tab.press_in("Rose on the cloth", "down")
  for _ in 0..9 { tab.press("left") }
  expect place(tab, "Rose") == "translate(6 47)"
}

test "each press of an arrow key is one step of Undo, however long it's held" {
  tab = open_with(begun_rose())
  key = each("left", "right", "up", "down")
  repeats = each(0, 4)
  var places = List<Text?>()
  tab.focus("Rose on the cloth")
  for _ in 0..2 {
    places.push(place(tab, "Rose"))
    tab.key_down(key)
    for _ in 0..repeats { tab.key_repeat(key) }
    tab.key_up(key)
  }

  last = place(tab, "Rose")
  for earlier in places.reversed() {
    tab.click("Undo")
    expect place(tab, "Rose") == earlier
  }

  expect tab.is_disabled("Undo")
  for _ in 0..2 { tab.click("Redo") }
  expect place(tab, "Rose") == last
}

test "a motif is added to the commission on the table, and stays in it when it's edited" {
  var diary = begun_rose()
  _ = draw(edit diary, "Poppy", 100, 20, 45, commission: add_commission(edit diary, "Cushion", 30))
  tab = open_with(diary)
  pick_commission(tab, "Cushion")
  tab.click("Add a motif")
  tab.type("Name", "Tulip")
  tab.click("Save motif")
  tab.click("Edit Tulip")
  tab.type("Name", "Iris")
  tab.click("Save motif")
  expect tab.texts(css(".motifs tbody td:first-child")) == ["Poppy", "Iris"]
  pick_commission(tab, "Banner")
  expect tab.texts(css(".motifs tbody td:first-child")) == ["Rose"]
}

test "what's typed in a motif's dialog stays when another tab logs another motif" {
  tab = open_with(three_roses())
  tab.click("Edit Rose")
  tab.type("Name", "Great rose")
  other = open_tab("/")
  other.click("Bud")
  other.type("From", "1")
  log_stitches(other, "5")
  expect tab.value("Name") == "Great rose"
}

test "a dialog saves all that it shows, over another tab's edit" {
  tab = open_with(begun_rose())
  tab.click("Edit Rose")
  other = open_tab("/")
  other.click("Edit Rose")
  other.type("Stitches in all", "400")
  other.click("Save motif")
  expect motif_figures(other)[0] == "100 of 400 stitches"
  tab.click("Save motif")
  expect motif_figures(other)[0] == "100 of 300 stitches"
}

test "no dialog of the worktable closes when another tab changes what would be shown first" {
  set_time_limit(2m)
  var diary = three_roses()
  edits.add_skeins(edit diary, lot_a, 1, 8000)
  tab = open_with(diary)
  tab.click(
    each(
      "Edit Rose",
      "Open a skein…",
      "Measure or use up…",
      "Edit Banner",
      "Add a motif",
      "New commission",
    )
  )
  shown = tab.texts(css("dialog h2, .design h2, #motif-panel h2"))
  if each(true, false) {
    edits.log(edit diary, january(2), diary.new_stitches(MotifId(2), skein_a, 5))
  } else {
    _ = add_commission(edit diary, "Urgent", 5)
  }

  tab.store(:unsent, "thread-diary", json.encode(Saved { diary }))
  expect shown.size == 3 and tab.texts(css("dialog h2, .design h2, #motif-panel h2")) == shown
}
