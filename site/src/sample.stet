// The diary that a first visit shows: two months into a tablecloth, with a banner waiting.
import colors
import time
import ./rules/diary { Color, Commission, Diary, Lot, Motif, Shade, Shape, Spot }
import ./rules/edits
import ./rules/units { ColorId, CommissionId, MotifId, SkeinId, Stitch, StitchCount }

const red = ColorId(1)
const green = ColorId(2)
const gold = ColorId(3)
const blue = ColorId(4)

// A motif's name, color, shape and stitches, then its x, y, radius and turn, and the stitches done.
type Row = (Text, ColorId, Shape, StitchCount, Int, Int, Int, Int, Int)

const tablecloth: List<Row> = [
  ("Top leaf", green, :leaf, 340, 69, 24, 9, 20, 340),
  ("Left leaf", green, :leaf, 340, 39, 34, 9, -55, 340),
  ("Great rose", red, :rose, 900, 59, 42, 12, 0, 900),
  ("West fern", green, :sprig, 700, 25, 49, 13, -95, 700),
  ("Big daisy", gold, :daisy, 420, 51, 24, 7, 0, 420),
  ("Bilberries", blue, :berries, 140, 81, 32, 6, 0, 140),
  ("Low leaf", green, :leaf, 300, 51, 65, 8, -155, 300),
  ("Small daisy", gold, :daisy, 320, 66, 60, 7, 15, 320),
  ("Butterfly", blue, :butterfly, 480, 97, 17, 9, 25, 480),
  ("East fern", green, :sprig, 700, 97, 47, 13, 80, 460),
  ("Left rose", red, :rose, 560, 44, 52, 8, 40, 380),
  ("Right rose", red, :rose, 560, 77, 48, 8, 160, 0),
  ("Right leaf", green, :leaf, 300, 80, 64, 8, 140, 0),
  ("Sloes", blue, :berries, 110, 36, 65, 5, 0, 0),
  ("Corner bud", red, :rose, 420, 14, 14, 6, 0, 0),
  ("Fallen bud", red, :rose, 420, 106, 76, 6, 90, 0),
  ("Corner daisy", gold, :daisy, 300, 14, 76, 6, 0, 0),
]

const banner: List<Row> = [
  ("Heart", red, :heart, 520, 60, 50, 16, 0, 0),
  ("Left laurel", green, :sprig, 800, 34, 58, 17, -25, 0),
  ("Right laurel", green, :sprig, 800, 86, 58, 17, 25, 0),
  ("Crown star", gold, :star, 520, 60, 19, 11, 0, 200),
  ("Morning star", gold, :star, 330, 40, 24, 7, -15, 0),
  ("Evening star", gold, :star, 330, 80, 24, 7, 15, 0),
  ("Far star", gold, :star, 330, 106, 13, 7, 10, 0),
  ("Cornflower", blue, :daisy, 260, 60, 77, 7, 0, 0),
]

// `use` is the millimeters that this stitcher really takes, which the diary has to find out.
table Habit | stitch: Stitch  | use: Int {
  satin     | :satin          | 12
  shaded    | :long_and_short | 9
  stem      | :stem           | 4
  cross     | :cross          | 5
  knots     | :french_knot    | 15
}

table habit_for(shape: Shape) -> Habit {
  :rose    => :shaded
  :sprig   => :stem
  :heart   => :cross
  :berries => :knots
  else     => :satin
}

pub fn diary(today: time.Date) -> Diary {
  var sample = Diary()
  stock_up(edit sample)
  first = add_commission(edit sample, "Rose tablecloth", "Mrs. Okafor", later(today, 47))
  second = add_commission(edit sample, "Choir banner", "St. Brigid's", later(today, 110))
  var stitcher = Stitcher { day: later(today, -61) }
  for row in tablecloth { stitcher.work(edit sample, first, row) }
  for row in banner { stitcher.work(edit sample, second, row) }

  sample
}

fn later(day: time.Date, days: Int) -> time.Date { day.plus_days(days) else day }

fn stock_up(edit sample: Diary) {
  for (name, swatch) in [
    ("Madder red", colors.rgb(0xb8, 0x30, 0x40)),
    ("Sage green", colors.rgb(0x5f, 0x83, 0x55)),
    ("Old gold", colors.rgb(0xd9, 0xa1, 0x2e)),
    ("Woad blue", colors.rgb(0x43, 0x67, 0xa3)),
  ] {
    _ = edits.add_color(edit sample, Color { name, swatch })
  }

  buy(edit sample, red, "4471", 0, 3)
  buy(edit sample, red, "5120", 2, 2)
  buy(edit sample, green, "2208", 0, 5)
  buy(edit sample, gold, "0913", 0, 4)
  buy(edit sample, blue, "7734", 0, 2)
}

fn buy(edit sample: Diary, color: ColorId, label: Str, shade: Shade, skeins: Int) {
  edits.add_skeins(
    edit sample,
    edits.add_lot(edit sample, Lot { color, label, shade }),
    skeins,
    8000,
  )
}

fn add_commission(edit sample: Diary, name: Str, client: Str, due: time.Date) -> CommissionId {
  edits.add_commission(edit sample, Commission { name, client, due })
}

// Writes the log as it would have happened. `used` is what she has taken from each open skein.
type Stitcher { day: time.Date, used: Map<SkeinId, Int> = Map() }

const stitches_a_sitting = 260

fn Stitcher.work(edit self, edit sample: Diary, commission: CommissionId, row: Row) {
  (name, color, shape, stitches, x, y, radius, turn, done) = row
  habit = habit_for(shape)
  spot = Spot { x, y, radius, turn }
  motif = Motif { commission, name, color, stitch: habit.stitch, strands: 2, stitches, shape, spot }
  id = edits.add_motif(edit sample, motif)
  @stitch(edit sample, id, habit, done)
  if name == "Great rose" {
    edits.log(edit sample, @day, :unpicked(id, 140), note: "The outer petals were puckering.")
    @stitch(edit sample, id, habit, 140)
  }
}

fn Stitcher.stitch(edit self, edit sample: Diary, motif: MotifId, habit: Habit, total: Int) {
  var to_do = total
  while to_do > 0 {
    @day = later(@day, 2)
    skein = @skein_for(edit sample, sample.motifs[motif].color, habit)
    count = min(min(to_do, stitches_a_sitting), (8000 - @used[skein]) / habit.use)
    edits.log(edit sample, @day, sample.new_stitches(motif, skein, count))
    @used[skein] += count * habit.use
    to_do -= count
  }
}

// Goes on to the color's next skein when the open one hasn't enough for a stitch.
fn Stitcher.skein_for(edit self, edit sample: Diary, color: ColorId, habit: Habit) -> SkeinId {
  skeins = sample.skeins.filter((_, skein) => sample.color_of(skein) == color).keys()
  if skeins.last_where(id => @used.has(id)) is some(open) {
    if 8000 - @used[open] >= habit.use { return open }
    edits.log(edit sample, @day, :measured(open, 0, true))
  }

  next = skeins.first_where(id => not @used.has(id)) else panic("the sample ran out of thread")
  edits.log(edit sample, @day, :opened(next))
  @used[next] = 0
  next
}
