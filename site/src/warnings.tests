import test_tabs { css }
import time
import ./pages { log_stitches, open_with }
import ./rules/edits { add_motif, log }
import ./rules/fixtures {
  add_commission, banner, begun_rose, buy, january, old_skein, one_rose, satin,
}

with test_tabs

test "a design that's covered in one lot has no warnings" {
  tab = open_with(begun_rose())
  expect tab.count(css(".all-clear")) == 1 and tab.count(css(".warnings article, .tag")) == 0
}

test "a change of lot is listed and tagged, and put on the motif that stands apart" {
  var diary = begun_rose()
  _ = add_motif(edit diary, satin(banner, "Stray", 400, 100))
  _ = add_motif(edit diary, satin(banner, "Bud", 400, 30))
  _ = buy(edit diary, "B2", 8000)
  tab = open_with(diary)
  expect tab.texts(css(".lot-change dt, .lot-change dd"))
    == ["Lot A1", "Rose and Bud", "Lot B2", "Stray"]
  expect tab.texts(css(".lot-change p"))
    == ["It should be hard to see. The nearest two, Bud and Stray, are well apart."]
  expect tab.texts(css(".tag text")) == ["A1", "B2", "A1"]
  expect ["transform", "x1", "x2"].map(name => tab.attribute(css(".seam"), name) else "")
    == ["translate(30 45) rotate(0)", "5", "65"]
}

test "a change that can't be hidden is owned up to" {
  x = each(30, 38)
  var diary = begun_rose()
  _ = add_motif(edit diary, satin(banner, "Peony", 700, x))
  _ = buy(edit diary, "B2", 8000)
  expect open_with(diary).texts(css(".lot-change p")) == [
    if x == 30 {
      "It's likely to show, since Rose and Peony touch."
    } else {
      "It may show, since Rose and Peony are close."
    },
  ]
}

test "every motif that isn't covered is named, whichever commission it's in" {
  var diary = begun_rose()
  log(edit diary, january(2), :measured(old_skein, 1500, false))
  cushion = add_commission(edit diary, "Cushion", 30)
  _ = add_motif(edit diary, satin(cushion, "Poppy", 500, 20))
  _ = add_motif(edit diary, satin(cushion, "Tulip", 900, 60))
  tab = open_with(diary)
  expect tab.texts(css(".shortage li")) == [
    "Rose (Banner) is begun in lot A1, which is 70 cm short. Measure to be sure. Then find more of that lot, or unpick it and begin again in another.",
    "Tulip (Cushion) needs 9.9 m, and no one lot has that to spare.",
    "Poppy (Cushion) needs 5.5 m, and no one lot has that to spare.",
  ]
  expect tab.texts(css(".shortage p")) == ["Buy 2 skeins of 8 m, from one lot."]
  expect tab.texts(css(".tag text")) == ["A1 short"]
  tab.click("Show Poppy")
  expect tab.texts(css(".tag text")) == ["to buy", "to buy"]
}

test "a shortage has a date once there's a pace to go by" {
  var diary = one_rose()
  diary.commissions[banner].due = time.Date { year: 2027, month: 6, day: 1 }
  _ = add_motif(edit diary, satin(banner, "Peony", 900, 100))
  log(edit diary, january(1), :opened(old_skein))
  tab = open_with(diary)
  log_stitches(tab, "100")

  // It's March 1. A meter has taken 28 days, so the rose's other 2.2 m will take 61.
  expect tab.texts(css(".shortage p")) == [
    "Buy 2 skeins of 8 m, from one lot. At your recent pace, what's planned lasts until about May 1.",
  ]

  // That date would be no help if the work were due before it.
  tab.click("Edit Banner")
  tab.type("Due", "2027-04-30")
  tab.click("Save commission")
  expect tab.texts(css(".shortage p")) == ["Buy 2 skeins of 8 m, from one lot."]
}

test "she's warned before she begins a motif outside the plan" {
  var diary = one_rose()
  _ = add_motif(edit diary, satin(banner, "Peony", 700, 100))
  _ = buy(edit diary, "B2", 4000)
  log(edit diary, january(1), :opened(old_skein))
  tab = open_with(diary)
  expect tab.texts(css(".log [role=status]")) == ["Open a skein of lot B2 to begin this motif."]
  tab.type("From", "1")
  expect tab.texts(css(".log [role=status]"))
    == ["The plan has this motif in lot B2. Beginning it from this skein would leave Peony short."]
  tab.click("Open a skein…")
  expect not tab.is_checked("Skein 1 of lot A1 is used up")
  tab.click("Open it")
  expect tab.value("From") == "2" and tab.count(css(".log [role=status]")) == 0
}
