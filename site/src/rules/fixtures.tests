// Small diaries for the tests, with round numbers. By the rule of thumb, a satin stitch of two
// strands takes 10 mm, and the plan adds a tenth to that.
import colors
import time
import ./diary { Color, Commission, Diary, Lot, Motif, Shade, SkeinLength, Spot }
import ./edits
import ./units { ColorId, CommissionId, LotId, MotifId, SkeinId, StitchCount }

// Ids go by the order of adding, so a skein is of the lot with its letter only where each lot got
// one skein.
pub const red = ColorId(1)
pub const lot_a = LotId(1)
pub const lot_b = LotId(2)
pub const lot_c = LotId(3)
pub const skein_a = SkeinId(1)
pub const skein_b = SkeinId(2)
pub const skein_c = SkeinId(3)
pub const banner = CommissionId(1)
pub const rose = MotifId(1)

pub fn january(day: Int) -> time.Date { time.Date.of(2027, 1, day) else panic("not in January") }

// Every diary starts from this: a banner with no motifs, and lots of red that are true to color.
// Each has this many sealed skeins of 8 m.
pub fn box_of(lots: [(Str, Int)]) -> Diary {
  var diary = Diary()
  _ = edits.add_color(edit diary, Color { name: "Red", swatch: colors.rgb(200, 30, 50) })
  _ = add_commission(edit diary, "Banner", 20)
  for (label, count) in lots {
    edits.buy(edit diary, Lot { color: red, label, shade: 0 }, count, 8000)
  }

  diary
}

// Each lot has one skein, which is open.
pub fn bare_banner(labels: [Str]) -> Diary {
  var diary = box_of(labels.map(label => (label, 1)))
  for skein in diary.skeins.keys() { edits.log(edit diary, january(1), :opened(skein)) }
  diary
}

// One sealed skein of lot A, and a rose of 300 stitches.
pub fn one_rose() -> Diary {
  var diary = box_of([("A", 1)])
  _ = draw(edit diary, "Rose", 300, 20, 45)
  diary
}

// The same, with the skein open and 100 of the rose's stitches done.
pub fn begun_rose() -> Diary {
  var diary = one_rose()
  sew(edit diary, rose, skein_a, 100)
  diary
}

pub fn rose_and_peony(labels: [Str], stitches: Int, peony_x: Int = 32) -> Diary {
  var diary = bare_banner(labels)
  _ = draw(edit diary, "Rose", stitches, 20, 20)
  _ = draw(edit diary, "Peony", stitches, peony_x, 20)
  diary
}

// Adds a lot of red that has one sealed skein.
pub fn buy(edit diary: Diary, label: Str, length: SkeinLength, shade: Shade = 0) -> LotId {
  lot = edits.add_lot(edit diary, Lot { color: red, label, shade })
  edits.add_skeins(edit diary, lot, 1, length)
  lot
}

pub fn add_commission(edit diary: Diary, name: Str, due_day: Int) -> CommissionId {
  edits.add_commission(edit diary, Commission { name, client: "", due: january(due_day) })
}

// Two of these touch if their middles are 13 apart, and are close if that's less than 24.
pub fn satin(
  name: Str,
  stitches: StitchCount,
  x: Int,
  y: Int,
  commission: CommissionId = banner,
) -> Motif {
  spot = Spot { x, y, radius: 6 }
  Motif { commission, name, color: red, stitch: :satin, strands: 2, stitches, shape: :rose, spot }
}

pub fn draw(
  edit diary: Diary,
  name: Str,
  stitches: StitchCount,
  x: Int,
  y: Int,
  commission: CommissionId = banner,
) -> MotifId {
  edits.add_motif(edit diary, satin(name, stitches, x, y, commission: commission))
}

// The skein is opened, if it has to be.
pub fn sew(edit diary: Diary, motif: MotifId, skein: SkeinId, count: StitchCount) {
  if not diary.entries.any(it => it.event == :opened(skein)) {
    edits.log(edit diary, january(1), :opened(skein))
  }

  edits.log(edit diary, january(1), diary.new_stitches(motif, skein, count))
}

// A bud that's finished in lot A, and an unbegun motif that touches it.
pub fn add_tied_patch(edit diary: Diary, name: Str, stitches: Int, commission: CommissionId) {
  sew(edit diary, draw(edit diary, "Bud", 100, 20, 20, commission: commission), skein_a, 100)
  _ = draw(edit diary, name, stitches, 32, 20, commission: commission)
}
