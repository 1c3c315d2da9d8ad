// What a later commission may do to an earlier one's patches.
import test_tabs { BrowserTab, css }
import ./pages { open_with, pick_commission, shopping_list, standings }
import ./rules/diary { Diary }
import ./rules/edits
import ./rules/fixtures {
  add_commission, bare_banner, draw, lot_a, lot_b, lot_c, rose_and_peony, sew, skein_c,
}
import ./rules/units { CommissionId }

with test_tabs

const cushion = CommissionId(2)

fn standings_in(tab: BrowserTab, commission: Str) -> List<Text> {
  pick_commission(tab, commission)
  standings(tab)
}

fn is_in_one_lot(patch: [Text]) -> Bool {
  patch.all(it => it == patch[0] and it.starts_with("Planned in lot"))
}

test "a later commission that no lot can cover leaves each of three rows in one lot" {
  var diary = bare_banner(["A", "B", "C"])
  for (lot, more) in [(lot_a, 1), (lot_b, 1), (lot_c, 2)] {
    edits.add_skeins(edit diary, lot, more, 8000)
  }

  rows: List<List<Int>> = [[300, 100, 300, 400, 100, 300, 200], [100, 400], [300, 400, 300]]
  for row, sizes in rows {
    for at, stitches in sizes {
      _ = draw(edit diary, "Bud", stitches, 10 + 12 * at, 10 + 35 * row)
    }
  }

  _ = draw(
    edit diary,
    "Wreath",
    3000,
    20,
    20,
    commission: add_commission(edit diary, "Cushion", 30),
  )
  has_daisy = each(false, true)
  if has_daisy {
    _ = draw(edit diary, "Daisy", 100, 90, 60, commission: cushion)
  }

  tab = open_with(diary)
  banner = standings_in(tab, "Banner")
  expect is_in_one_lot(banner[..7]) and is_in_one_lot(banner[7..9]) and is_in_one_lot(banner[9..])
  later = standings_in(tab, "Cushion")
  expect later[0] == "Not covered" and (not has_daisy or later[1].starts_with("Planned in lot"))
}

fn banner_and_cushion(labels: [Str], poppy: Int) -> Diary {
  var diary = rose_and_peony(labels, 300)
  _ = draw(edit diary, "Daisy", 400, 20, 20, commission: add_commission(edit diary, "Cushion", 30))
  _ = draw(edit diary, "Poppy", poppy, 90, 60, commission: cushion)
  diary
}

test "a patch is split to cover all of a later commission" {
  tab = open_with(banner_and_cushion(["A", "B"], 400))
  for commission in ["Banner", "Cushion"] {
    expect standings_in(tab, commission) == ["Planned in lot A", "Planned in lot B"]
  }

  expect shopping_list(tab).filter(it => it.starts_with("Buy"))
    == ["Buy 1 skein of 8 m from lot B.", "Buy 1 skein of 8 m from one new lot."]
}

test "it isn't split if that commission is short anyway" {
  tab = open_with(banner_and_cushion(["A", "B"], 800))
  expect standings_in(tab, "Banner") == ["Planned in lot A", "Planned in lot A"]
  expect standings_in(tab, "Cushion") == ["Planned in lot B", "Not covered"]
}

test "nor is it if all that the later commission would still lack is for a begun motif" {
  var diary = banner_and_cushion(["A", "B", "C"], 400)
  sew(edit diary, draw(edit diary, "Iris", 900, 60, 80, commission: cushion), skein_c, 100)
  tab = open_with(diary)
  expect standings_in(tab, "Banner") == ["Planned in lot A", "Planned in lot A"]
  expect standings_in(tab, "Cushion").sorted()
    == ["1.8 m short in lot C", "Not covered", "Planned in lot B"]
}
