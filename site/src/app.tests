import test_tabs { BrowserTab, css, open_tab, role }
import ./pages {
  log_stitches, motif_figures, motif_standing, open_with, pick_commission, shopping_list,
  skein_choices,
}
import ./rules/fixtures { add_commission, begun_rose, draw, rose }

with test_tabs

test "a first visit shows the sample, with the latest motif in the hoop" {
  tab = open_tab("/")
  expect tab.count(css(".motif")) == 17
  expect tab.texts(css("#motif-panel h2")) == ["Left rose"]
  pick_commission(tab, "Choir banner")
  expect tab.count(css(".motif")) == 8
  tab.click("Far star on the cloth")
  expect motif_standing(tab) == ["Not covered"]
}

test "the example in README.md runs as shown" {
  tab = open_tab("/")
  expect tab.texts(css("#motif-panel h2")) == ["Left rose"]
  expect motif_figures(tab) == ["380 of 560 stitches", "needs 1.8 m"]
  expect skein_choices(tab) == ["Skein 2 of lot 4471 (about 3.3 m left)"]
  log_stitches(tab, "50")
  expect motif_figures(tab) == ["430 of 560 stitches", "needs 1.3 m"]
  expect skein_choices(tab) == ["Skein 2 of lot 4471 (about 2.8 m left)"]
  log_stitches(tab, "20", button: "Unpick")
  expect motif_figures(tab) == ["410 of 560 stitches", "needs 1.5 m"]
  expect skein_choices(tab) == ["Skein 2 of lot 4471 (about 2.8 m left)"]
  expect shopping_list(tab) == [
    "If the shop has your lots",
    "Buy 1 skein of 8 m from lot 0913.",
    "If it hasn't",
    "Buy 1 skein of 8 m from one new lot.",
  ]
  expect tab.texts(css(".item h3")) == ["Old gold"]
}

test "the worktable shows each motif's progress, need and lot" {
  var diary = begun_rose()
  _ = draw(edit diary, "Peony", 500, 80, 45)
  _ = add_commission(edit diary, "Cushion", 25)
  tab = open_with(diary)
  expect tab.texts(css(".commission small"))
    == ["Due Jan 20, 2027 · 12% stitched", "Due Jan 25, 2027 · 0% stitched"]
  expect tab.texts(css(".commission .badge")) == ["1 not covered"]
  expect motif_figures(tab) == ["100 of 300 stitches", "needs 2.2 m"]
  expect tab.texts(css(".motifs tbody td")) == [
    "Rose", "Red", "200", "2.2 m", "Under way in lot A",
    "Peony", "Red", "500", "5.5 m", "Not covered",
  ]
  tab.click("Peony")
  expect motif_figures(tab) == ["0 of 500 stitches", "needs 5.5 m"]
}

test "nothing that she can click or type breaks the page" {
  set_time_limit(3m)
  tab = open_tab(each("/", "/?screen=thread", "/?screen=shopping", "/?screen=diary"))
  tab.run_random_steps(60)
}

test "every screen fits a phone" {
  set_time_limit(2m)
  tab = open_tab("/")
  tab.resize(360, 740)
  expect not tab.overflows_horizontally(css(".screens"))
  for screen in Screen.all {
    tab.click(role(:tab, screen.label))
    expect not tab.overflows_horizontally(css("html"))
  }
}

test "the five tabs are in one row, with shorter words only on a phone" {
  set_time_limit(2m)
  tab = open_tab("/")
  for width in [360, 479, 480, 1280] {
    tab.resize(width, 740)
    boxes = tab.bounding_boxes(role(:tab))
    expect boxes.size == 5
    expect boxes.all(it => it.y == boxes[0].y and it.x + it.width <= F64(width))
    expect tab.is_visible(css(".short-label", text: "Shopping")) == (width < 480)
    expect (tab.bounding_box(css(".whole-label", text: "Shopping list")).width > 1.0)
      == (width >= 480)
  }
}

test "another address leads to the worktable" {
  expect open_tab("/index.html").count(css(".motif")) == 17
}

// The stitches in the paths of this class, each of which starts with a move.
fn drawn(tab: BrowserTab, class: Str) -> Int {
  paths = tab.count(css(".motif {class}"))
  List.filled_by(paths, at => at).sum(at => {
    path = tab.attribute(css(".motif :nth-child({at + 1} of {class})"), "d") else ""
    path.bytes.count(byte => byte == 'M')
  })
}

test "the cloth shows as much of a motif as is stitched" {
  var diary = begun_rose()
  diary.motifs[rose].spot.radius = 5
  tab = open_with(diary)

  // A rose of that size is drawn in 68 stitches.
  expect (drawn(tab, ".thread"), drawn(tab, ".sketch")) == (22, 46)
  log_stitches(tab, "200")
  expect (drawn(tab, ".thread"), drawn(tab, ".sketch")) == (68, 0)
  log_stitches(tab, "150", button: "Unpick")
  expect (drawn(tab, ".thread"), drawn(tab, ".sketch")) == (34, 34)
}
