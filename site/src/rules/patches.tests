import ./edits
import ./fixtures { add_commission, bare_banner, draw, january, lot_a, red, sew, skein_a, skein_b }

fn names(diary: Diary) -> List<Text> {
  of_color(diary, Estimate.of(diary), red)
    .map(patch => patch.motifs.map(id => diary.motifs[id].name).join(" "))
}

test "motifs that touch or are close share a patch, and those that are well apart don't" {
  (x, expected) = each((32, "Rose Peony"), (43, "Rose Peony"), (44, "Rose, Peony"))
  var diary = bare_banner([])
  _ = draw(edit diary, "Rose", 100, 20, 20)
  _ = draw(edit diary, "Peony", 100, x, 20)
  expect names(diary).join(", ") == expected
}

test "a patch takes in its neighbors' neighbors, and the oldest motifs come first" {
  var diary = bare_banner([])
  for (name, x, y) in [("A", 10, 20), ("B", 10, 80), ("C", 70, 20), ("D", 50, 20), ("E", 30, 20)] {
    _ = draw(edit diary, name, 100, x, y)
  }

  expect names(diary) == ["A C D E", "B"]
}

test "a motif that's removed, put away, or of another color or commission joins nothing" {
  var diary = bare_banner(["A"])
  _ = draw(edit diary, "Rose", 100, 20, 20)
  _ = draw(edit diary, "Peony", 100, 50, 20)
  cushion = add_commission(edit diary, "Cushion", 20)
  link = draw(edit diary, "Link", 100, 35, 20)
  expect names(diary) == ["Rose Peony Link"]
  diary.motifs[link].commission = cushion
  expect names(diary) == ["Rose", "Peony", "Link"]
  blue = edits.add_color(edit diary, copy diary.colors[red])
  match each("removed", "put away", "blue") {
    "removed" => diary.motifs[link].is_dropped = true
    "put away" => diary.commissions[cushion].is_put_away = true
    else => diary.motifs[link].color = blue
  }

  expect names(diary) == ["Rose", "Peony"]
}

test "stitches on the cloth tie a patch and then spoil it, until both motifs are finished" {
  var diary = bare_banner(["A", "B"])
  rose = draw(edit diary, "Rose", 100, 20, 20)
  peony = draw(edit diary, "Peony", 100, 32, 20)
  expect state(diary) == (none, false)
  sew(edit diary, rose, skein_a, 100)
  expect state(diary) == (some(lot_a), false)
  sew(edit diary, peony, skein_b, 99)
  expect state(diary) == (none, true)
  edits.log(edit diary, january(2), :unpicked(peony, 99))
  expect state(diary) == (some(lot_a), false)
  sew(edit diary, peony, skein_b, 100)
  expect names(diary) == ["Rose", "Peony"]
}

fn state(diary: Diary) -> (LotId?, Bool) {
  estimate = Estimate.of(diary)
  [patch] = of_color(diary, estimate, red) else panic("there's one patch")
  (patch.tied_to(estimate), patch.is_spoiled(estimate))
}
