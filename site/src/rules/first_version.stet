// The diary as it was first saved, when an entry didn't say which stitch or strands it was in.
import json { Json }
import time
import ./diary { Color, Commission, Diary, Entry, Event, Lot, Motif, Skein }
import ./units { ColorId, CommissionId, Length, LotId, MotifId, SkeinId, StitchCount }

pub type EventV1 =
  | stitched(motif: MotifId, skein: SkeinId, count: StitchCount)
  | unpicked(motif: MotifId, count: StitchCount)
  | opened(skein: SkeinId)
  | measured(skein: SkeinId, left: Length, teaches: Bool)

pub data EntryV1 { day: time.Date, event: EventV1, note: Text = "" }

// The page never saved or opened a diary that had stitches on an unknown motif.
pub data DiaryV1 {
  colors: Map<ColorId, Color>,
  lots: Map<LotId, Lot>,
  skeins: Map<SkeinId, Skein>,
  commissions: Map<CommissionId, Commission>,
  motifs: Map<MotifId, Motif>,
  entries: List<EntryV1>,
} where entries.all(entry => entry.event.has_its_motif(motifs))

pub DiaryV1 is Json

fn EventV1.has_its_motif(self, motifs: Map<MotifId, Motif>) -> Bool {
  if self is :stitched(motif, _, _) { motifs.has(motif) } else { true }
}

// Its stitches count as logged with the stitch and strands that their motif has in it.
pub fn DiaryV1.upgraded(self) -> Diary {
  Diary {
    colors: @colors,
    lots: @lots,
    skeins: @skeins,
    commissions: @commissions,
    motifs: @motifs,
    entries: @entries.map(it => Entry {
      day: it.day,
      event: it.event.upgraded(@motifs),
      note: it.note,
    }),
  }
}

fn EventV1.upgraded(self, motifs: Map<MotifId, Motif>) -> Event {
  match self {
    :stitched(motif, skein, count) =>
      :stitched(motif, skein, count, motifs[motif].stitch, motifs[motif].strands)
    :unpicked(motif, count) => :unpicked(motif, count)
    :opened(skein) => :opened(skein)
    :measured(skein, left, teaches) => :measured(skein, left, teaches)
  }
}
