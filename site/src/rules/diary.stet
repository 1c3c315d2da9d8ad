// Everything that the stitcher has written down. All the rest is worked out from this.
import colors
import json { Json }
import time
import unicode
import ./first_version { DiaryV1 }
import ./units {
  ColorId, CommissionId, Length, LotId, MotifId, SkeinId, Stitch, StitchCount, Strands,
}

// Every design is sketched on a cloth of this many units, whatever its real size.
pub const cloth_width = 120
pub const cloth_height = 90

pub type SkeinLength = Int where 1 <= it <= units.max_length

// How a lot looks beside the others of its color, from darker to lighter.
pub type Shade = Int where -2 <= it <= 2

// `sold_in` is the length of a new skein. Those in the box each have their own.
pub data Color { name: Text, swatch: colors.Color, sold_in: SkeinLength = units.usual_skein }

pub data Lot { color: ColorId, label: Text, shade: Shade }
pub data Skein { lot: LotId, length: SkeinLength }

// A commission that's put away is promised no thread.
pub data Commission { name: Text, client: Text, due: time.Date, is_put_away: Bool = false }

pub type Shape = rose | daisy | leaf | sprig | berries | star | heart | butterfly

// Where a motif's middle is on the cloth, how far it reaches, and how many degrees it's turned.
pub data Spot { x: Int, y: Int, radius: Int, turn: Int = 0 }
  where 0 <= x <= cloth_width
    and 0 <= y <= cloth_height
    and 1 <= radius <= 30
    and -180 <= turn <= 180

// A motif stops at the cloth's edge.
pub fn Spot.shifted(self, across: Int, down: Int) -> Spot {
  x = (@x + across).clamp(@radius, cloth_width - @radius)
  y = (@y + down).clamp(@radius, cloth_height - @radius)
  Spot { ..self, x, y }
}

// `stitch` and `strands` are for the stitches that are still to do, since each entry has its own.
// A motif that's dropped from its design is kept for the sake of the thread that went into it.
pub data Motif {
  commission: CommissionId,
  name: Text,
  color: ColorId,
  stitch: Stitch,
  strands: Strands,
  stitches: StitchCount,
  shape: Shape,
  spot: Spot,
  is_dropped: Bool = false,
}

pub type Event =
  | stitched(motif: MotifId, skein: SkeinId, count: StitchCount, stitch: Stitch, strands: Strands)
  | unpicked(motif: MotifId, count: StitchCount)
  | opened(skein: SkeinId)
  | measured(skein: SkeinId, left: Length, teaches: Bool)

pub data Entry { day: time.Date, event: Event, note: Text = "" }

// No field has a default, so that some other JSON file can't pass for an empty diary.
pub data Diary {
  colors: Map<ColorId, Color>,
  lots: Map<LotId, Lot>,
  skeins: Map<SkeinId, Skein>,
  commissions: Map<CommissionId, Commission>,
  motifs: Map<MotifId, Motif>,
  entries: List<Entry>,
}

pub Diary is Json {
  is_saved = true
  version = 2
  fn upgrade(take old: DiaryV1) -> Diary { old.upgraded() }
}

pub fn Diary.new() -> Diary {
  Diary {
    colors: Map(),
    lots: Map(),
    skeins: Map(),
    commissions: Map(),
    motifs: Map(),
    entries: [],
  }
}

// Whether every lot, skein and motif belongs to something that's in the diary.
pub fn Diary.is_whole(self) -> Bool {
  @lots.all((_, lot) => @colors.has(lot.color))
    and @skeins.all((_, skein) => @lots.has(skein.lot))
    and @motifs.all((_, motif) => @colors.has(motif.color) and @commissions.has(motif.commission))
}

// The event for new stitches on a motif, which are in the stitch and strands that it has now.
pub fn Diary.new_stitches(self, motif: MotifId, skein: SkeinId, count: StitchCount) -> Event {
  :stitched(motif, skein, count, @motifs[motif].stitch, @motifs[motif].strands)
}

pub fn Event.motif(self) -> MotifId? {
  match self {
    :stitched(motif, ..) | :unpicked(motif, _) => motif
    :opened(_) | :measured(_, _, _) => none
  }
}

pub fn Event.skein(self) -> SkeinId? {
  match self {
    :stitched(_, skein, ..) | :opened(skein) | :measured(skein, _, _) => skein
    :unpicked(_, _) => none
  }
}

pub fn Event.stitches_made(self) -> Int {
  if self is :stitched(_, _, count, ..) { count } else { 0 }
}

pub fn Event.stitches_unpicked(self) -> Int {
  if self is :unpicked(_, count) { count } else { 0 }
}

// Whether a motif is part of a design that's being worked on.
pub fn Diary.is_wanted(self, motif: Motif) -> Bool {
  not motif.is_dropped and @commissions.get(motif.commission)?.is_put_away == false
}

// The commissions in the order that they have call on the thread, which is the earliest due first.
pub fn Diary.queue(self) -> List<CommissionId> {
  claim is_permutation(result, @commissions.keys()) and result.all_distinct(id => id)
  claim every id, _ in @commissions { result.has(id) }

  @commissions.keys().sorted_by(id => (@commissions[id].is_put_away, @commissions[id].due))
}

// The place of a motif's commission in the queue.
pub fn Diary.rank(self, motif: Motif) -> Size {
  @queue().find(motif.commission) else panic("a motif has no commission")
}

pub fn Diary.color_of(self, skein: Skein) -> ColorId? { @lots.get(skein.lot)?.color }

// "A1" and " a1" are one lot, or a begun motif could be kept from thread that matches it.
pub fn Diary.find_lot(self, color: ColorId, label: Str) -> LotId? {
  @lots
    .filter(
      (_, lot) => lot.color == color and unicode.name_key(lot.label) == unicode.name_key(label)
    )
    .keys()
    .first()
}
