// What Looking ahead says, and the marks that the plan leaves on the cloth.
import test_tabs { css }
import time
import ./pages { log_stitches, open_with, pick_commission }
import ./rules/diary { Color, Lot, Motif }
import ./rules/edits { add_motif, log }
import ./rules/fixtures {
  add_commission, banner, begun_rose, buy, draw, january, one_rose, red, rose, satin, sew, skein_a,
  skein_b,
}

with test_tabs

test "a design that's covered in one lot has no warnings" {
  tab = open_with(begun_rose())
  expect tab.count(css(".all-clear")) == 1 and tab.count(css(".warnings article, .tag")) == 0
}

test "a change of lot is listed and tagged, and put on the motif that stands apart" {
  var diary = begun_rose()
  _ = draw(edit diary, "Stray", 400, 100, 45)
  _ = draw(edit diary, "Bud", 400, 30, 45)
  _ = buy(edit diary, "B", 8000, shade: 1)
  tab = open_with(diary)
  expect tab.texts(css(".lot-change dt, .lot-change dd"))
    == ["Lot A", "Rose and Bud", "Lot B", "Stray"]
  expect tab.texts(css(".lot-change p"))
    == ["It should be hard to see. The nearest two, Bud and Stray, are well apart."]
  expect tab.texts(css(".tag text")) == ["A", "B", "A"]
  expect ["transform", "x1", "x2"].map(name => tab.attribute(css(".seam"), name) else "")
    == ["translate(30 45) rotate(0)", "6", "64"]
}

test "a change that can't be hidden is owned up to" {
  x = each(30, 38)
  var diary = begun_rose()
  _ = draw(edit diary, "Peony", 700, x, 45)
  _ = buy(edit diary, "B", 8000, shade: 1)
  expect open_with(diary).texts(css(".lot-change p")) == [
    if x == 30 {
      "It's likely to show, since Rose and Peony touch."
    } else {
      "It may show, since Rose and Peony are close."
    },
  ]
}

test "a change that's already stitched doesn't hide the one that's coming" {
  (x, y, warning) = each(
    (20, 38, "It may show, since Rose and Peony are close."),
    (100, 70, "It should be hard to see. The nearest two, Rose and Peony, are well apart."),
  )
  var diary = one_rose()
  _ = buy(edit diary, "B", 8000, shade: 1)
  diary.motifs[rose].stitches = 700
  diary.motifs[rose].spot.y = 20
  bud = draw(edit diary, "Bud", 100, 31, 20)
  _ = draw(edit diary, "Peony", 400, x, y)
  sew(edit diary, rose, skein_a, 700)
  sew(edit diary, bud, skein_b, 100)
  tab = open_with(diary)
  expect tab.texts(css(".lot-change p")) == [warning]
  expect tab.texts(css(".lot-change dt, .lot-change dd"))
    == ["Lot A", "Rose", "Lot B", "Bud and Peony"]

  // The line on the cloth runs from the rose down to the peony, and not across to the bud.
  if x == 20 {
    expect tab.attribute(css(".seam"), "transform") == "translate(20 20) rotate(90)"
  }
}

test "every motif that isn't covered is named, whichever commission it's in" {
  var diary = begun_rose()
  log(edit diary, january(2), :measured(skein_a, 1500, false))
  cushion = add_commission(edit diary, "Cushion", 30)
  _ = draw(edit diary, "Poppy", 500, 20, 45, commission: cushion)
  _ = draw(edit diary, "Tulip", 900, 60, 45, commission: cushion)
  tab = open_with(diary)
  expect tab.texts(css(".shortage li")) == [
    "Rose (Banner) is begun in lot A, which is 70 cm short. Measure to be sure. Then find more of that lot, or unpick it and begin again in another.",
    "Tulip (Cushion) needs 9.9 m, and no one lot has that to spare.",
    "Poppy (Cushion) needs 5.5 m, and no one lot has that to spare.",
  ]
  expect tab.texts(css(".shortage p")) == [
    "Buy 3 skeins of 8 m from lot A.",
    "Buy 2 skeins of 8 m from one new lot.",
    "Rose (Banner) will still be short.",
  ]
  expect tab.texts(css(".tag text")) == ["A short"]
  tab.click("Show Poppy")
  expect tab.texts(css(".tag text")) == ["to buy", "to buy"]
}

test "the advice is to buy enough to avoid a change, and not only to cover" {
  var diary = one_rose()
  diary.motifs[rose].stitches = 700
  _ = draw(edit diary, "Twin", 700, 30, 45)
  expect open_with(diary).texts(css(".warnings p")) == [
    "It's likely to show, since Rose and Twin touch.",
    "Buy 1 skein of 8 m from lot A.",
    "Buy 2 skeins of 8 m from one new lot.",
    "1 skein would be enough only to cover.",
  ]
}

test "a shortage has a date once there's a pace to go by" {
  var diary = one_rose()
  diary.commissions[banner].due = time.Date { year: 2027, month: 6, day: 1 }
  _ = draw(edit diary, "Peony", 900, 100, 45)
  log(edit diary, january(1), :opened(skein_a))
  tab = open_with(diary)
  log_stitches(tab, "100")

  // It's March 1. A meter has taken 28 days, so the rose's other 2.2 m will take 61.
  advice: List<Text> = ["Buy 1 skein of 8 m from lot A.", "Buy 2 skeins of 8 m from one new lot."]
  expect tab.texts(css(".shortage p"))
    == ["At your recent pace, what's planned lasts until about May 1."] + advice

  // That date would be no help if the work were due before it.
  tab.click("Edit Banner")
  tab.type("Due", "2027-04-30")
  tab.click("Save commission")
  expect tab.texts(css(".shortage p")) == advice
}

test "each color that changes lot has its warning, and each motif is shown in its own lot" {
  var diary = begun_rose()
  _ = draw(edit diary, "Peony", 700, 100, 45)
  _ = buy(edit diary, "B", 8000, shade: 1)
  blue = edits.add_color(edit diary, Color { ..diary.colors[red], name: "Blue" })
  for (label, name, size) in [("C", "Sloe", 200), ("D", "Iris", 100)] {
    edits.buy(edit diary, Lot { color: blue, label, shade: 0 }, 1, size * 11)
    _ = add_motif(edit diary, Motif { ..satin(name, size, size / 3, 45), color: blue })
  }

  tab = open_with(diary)
  expect tab.texts(css(".warnings h3")) == ["Red changes lot", "Blue changes lot"]
  expect tab.texts(css(".motifs .standing"))
    == ["Under way in lot A", "Planned in lot B", "Planned in lot C", "Planned in lot D"]
  expect tab.count(css(".all-clear")) == 0
}

test "she isn't told that all is clear while another commission is short" {
  var diary = begun_rose()
  _ = draw(edit diary, "Poppy", 600, 20, 45, commission: add_commission(edit diary, "Cushion", 30))
  tab = open_with(diary)
  expect tab.texts(css(".warnings h3")) == ["Red runs short"]
  expect tab.count(css(".all-clear")) == 0
}

test "she isn't told that every motif is covered in a commission that's put away" {
  var diary = begun_rose()
  _ = draw(edit diary, "Peony", 9000, 100, 45)
  diary.commissions[banner].is_put_away = true
  expect open_with(diary).texts(css(".warnings p"))
    == ["This commission is put away, so no thread is kept for it."]
}

test "a shortage has no date that's after the first short commission is due" {
  var diary = begun_rose()
  diary.commissions[banner].due = time.Date { year: 2027, month: 6, day: 1 }
  _ = draw(edit diary, "Peony", 900, 100, 45)
  _ = draw(edit diary, "Poppy", 900, 20, 45, commission: add_commission(edit diary, "Cushion", 30))
  tab = open_with(diary)
  pick_commission(tab, "Banner")

  // The rose's last 1.1 m would take until March 31, which is in time only for the banner.
  log_stitches(tab, "100")
  expect tab.texts(css(".shortage p"))
    == ["Buy 2 skeins of 8 m from lot A.", "Buy 3 skeins of 8 m from one new lot."]
}
