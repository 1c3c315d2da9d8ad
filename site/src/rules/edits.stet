// The ways to change a diary.
import time
import ./diary {
  Color, Commission, Diary, Entry, Event, Lot, Motif, Shade, Skein, SkeinLength, Spot,
}
import ./history
import ./refusal { Refusal }
import ./tally { Tally }
import ./units { ColorId, CommissionId, LotId, MotifId, SkeinId }

// Makes a change, unless it would leave a diary that tells of something impossible.
pub fn attempt<R: Owned>(edit diary: Diary, change: fn(edit Diary) -> R fails Refusal) -> R {
  claim if fails { identical(diary, old diary) }

  // What's left can be read, which is all that `Forecast.of` asks of a diary.
  claim if succeeds { Tally.of(diary) succeeds }

  var changed = copy diary
  answer = change(edit changed)
  _ = Tally.of(changed)
  diary = changed
  answer
}

fn after(ids: [Int]) -> Int {
  claim every id in ids { id < result }

  (ids.max() else 0) + 1
}

// Nothing that's added takes the id of something else, whose entries it would inherit.
pub fn add_color(edit diary: Diary, color: Color) -> ColorId {
  claim not (old diary.colors).has(result)

  id = ColorId(after(diary.colors.map((used, _) => Int(used))))
  diary.colors[id] = color
  id
}

pub fn change_color(edit diary: Diary, id: ColorId, color: Color) { diary.colors[id] = color }

pub fn add_lot(edit diary: Diary, lot: Lot) -> LotId {
  claim not (old diary.lots).has(result)

  id = LotId(after(diary.lots.map((used, _) => Int(used))))
  diary.lots[id] = lot
  id
}

pub fn add_skeins(edit diary: Diary, lot: LotId, count: Int, length: SkeinLength) {
  claim every id, skein in old diary.skeins { diary.skeins.get(id) == skein }
  claim diary.skeins.size == old diary.skeins.size + max(0, count)

  first = after(diary.skeins.map((used, _) => Int(used)))
  for id in first..first + count {
    invariant every used, _ in diary.skeins { Int(used) < id }

    diary.skeins[SkeinId(id)] = Skein { lot, length }
  }
}

// Skeins of a lot that's already in the box join it.
pub fn buy(edit diary: Diary, lot: Lot, count: Int, length: SkeinLength) {
  id = diary.find_lot(lot.color, lot.label) else add_lot(edit diary, lot)
  add_skeins(edit diary, id, count, length)
}

// Entries name a skein and not its lot, so its stitches go with it. `attempt` refuses this if that
// leaves a motif in two lots. `shade` is only for a lot that its color doesn't have yet.
pub fn change_lot(edit diary: Diary, id: SkeinId, label: Str, shade: Shade) {
  spec was = old diary
  claim succeeds == (was.skeins.get(id) is some(skein) and was.lots.has(skein.lot))
  claim history.differ_only_in_lots(was, diary)

  // No other skein changes lot.
  claim every other: SkeinId {
    other == id or diary.skeins.get(other) == was.skeins.get(other)
  }

  // It joins the lot that its color has by this number, and otherwise has a new one.
  claim if succeeds {
    color = was.lots[was.skeins[id].lot].color
    lot = diary.skeins[id].lot
    match was.find_lot(color, label) {
      some(known) => lot == known
      none => not was.lots.has(lot) and diary.lots.get(lot) == Lot { color, label, shade }
    }
  }

  // Its old lot goes if that has no skeins now. Every other lot is as it was.
  claim if succeeds {
    every other, lot in was.lots {
      is_emptied = other == was.skeins[id].lot and not diary.skeins.any((_, it) => it.lot == other)
      diary.lots.get(other) == if is_emptied { none } else { some(lot) }
    }
  }

  from = diary.skeins.get(id)?.lot else fail Refusal.missing
  color = diary.lots.get(from)?.color else fail Refusal.missing
  to = diary.find_lot(color, label) else add_lot(edit diary, Lot { color, label, shade })
  diary.skeins[id].lot = to
  if not diary.skeins.any((_, skein) => skein.lot == from) { remove_lot(edit diary, from) }
}

// If another lot of its color has this number, it joins that one, which keeps its own shade.
pub fn edit_lot(edit diary: Diary, id: LotId, label: Str, shade: Shade) {
  spec was = old diary
  claim succeeds == was.lots.has(id)
  claim history.differ_only_in_lots(was, diary)

  // Every other lot stays as it was.
  claim every other: LotId { other == id or diary.lots.get(other) == was.lots.get(other) }

  // In a join all of its skeins move, and no others, and it goes. Otherwise none moves.
  claim if succeeds {
    color = was.lots[id].color
    if was.find_lot(color, label) is some(known) and known != id {
      not diary.lots.has(id) and every skein, it in was.skeins {
        diary.skeins.get(skein)?.lot == if it.lot == id { known } else { it.lot }
      }
    } else {
      diary.lots.get(id) == Lot { color, label, shade } and identical(diary.skeins, was.skeins)
    }
  }

  color = diary.lots.get(id)?.color else fail Refusal.missing
  if diary.find_lot(color, label) is some(known) and known != id {
    for _, edit skein in diary.skeins {
      if skein.lot == id { skein.lot = known }
    }

    remove_lot(edit diary, id)
  } else {
    diary.lots[id] = Lot { color, label, shade }
  }
}

pub fn add_commission(edit diary: Diary, commission: Commission) -> CommissionId {
  claim not (old diary.commissions).has(result)

  id = CommissionId(after(diary.commissions.map((used, _) => Int(used))))
  diary.commissions[id] = commission
  id
}

pub fn change_commission(edit diary: Diary, id: CommissionId, commission: Commission) {
  diary.commissions[id] = commission
}

pub fn add_motif(edit diary: Diary, motif: Motif) -> MotifId {
  claim not (old diary.motifs).has(result)

  id = MotifId(after(diary.motifs.map((used, _) => Int(used))))
  diary.motifs[id] = motif
  id
}

// With `corrects_entries`, all of the motif's entries get the stitch and strands that it's given.
pub fn change_motif(edit diary: Diary, id: MotifId, motif: Motif, corrects_entries: Bool) {
  claim identical(diary.skeins, old diary.skeins)
  claim corrects_entries or identical(diary.entries, old diary.entries)
  claim diary.motifs.get(id) == motif

  // A correction reaches all of this motif's stitches, and changes nothing else in the log.
  claim diary.entries.size == old diary.entries.size
  claim if corrects_entries {
    every at, entry in old diary.entries {
      diary.entries[at]
        == if entry.event is :stitched(on, skein, count, ..) and on == id {
          Entry { ..entry, event: :stitched(id, skein, count, motif.stitch, motif.strands) }
        } else {
          entry
        }
    }
  }

  diary.motifs[id] = motif
  if not corrects_entries { return }
  for edit entry in diary.entries {
    if entry.event is :stitched(on, skein, count, ..) and on == id {
      entry.event = :stitched(id, skein, count, motif.stitch, motif.strands)
    }
  }
}

// Another tab may have removed the motif while it was being dragged, and then nothing moves.
pub fn move_motif(edit diary: Diary, id: MotifId, to: Spot) {
  if edit diary.motifs.get(id) is some(motif) { motif.spot = to }
}

pub fn log(edit diary: Diary, day: time.Date, event: Event, note: Str = "") {
  claim history.logs(old diary, event, diary)

  diary.entries.push(Entry { day, event, note })
}

// A motif that was ever stitched is only marked as dropped, so that its thread stays spent.
pub fn remove_motif(edit diary: Diary, id: MotifId) {
  claim identical(diary.skeins, old diary.skeins) and identical(diary.entries, old diary.entries)
  claim if succeeds { diary.motifs.get(id)?.is_dropped != false }
  claim every other, motif in old diary.motifs { other == id or diary.motifs.get(other) == motif }

  if diary.entries.any(entry => entry.event.motif() == id) {
    edit motif = diary.motifs.get(id) else fail Refusal.missing
    motif.is_dropped = true
  } else {
    diary.motifs.retain((other, _) => other != id)
  }
}

// Its lot stays, even if that has no other skein. `attempt` refuses this if the log names the
// skein.
pub fn remove_skein(edit diary: Diary, id: SkeinId) {
  claim every other: SkeinId {
    diary.skeins.get(other) == if other == id { none } else { (old diary.skeins).get(other) }
  }

  diary.skeins.retain((other, _) => other != id)
}

// `attempt` refuses each of the next three if the log or a motif still names what's removed. None
// takes anything that belongs to another commission, lot or color.
pub fn remove_commission(edit diary: Diary, id: CommissionId) {
  claim every other, motif in old diary.motifs {
    diary.motifs.has(other) == (motif.commission != id)
  }

  claim every other, _ in old diary.commissions { diary.commissions.has(other) == (other != id) }

  diary.commissions.retain((other, _) => other != id)
  diary.motifs.retain((_, motif) => motif.commission != id)
}

pub fn remove_lot(edit diary: Diary, id: LotId) {
  claim every other: LotId {
    diary.lots.get(other) == if other == id { none } else { (old diary.lots).get(other) }
  }

  claim every other: SkeinId {
    diary.skeins.get(other)
      == if (old diary.skeins).get(other)?.lot == id { none } else { (old diary.skeins).get(other) }
  }

  diary.lots.retain((other, _) => other != id)
  diary.skeins.retain((_, skein) => skein.lot != id)
}

pub fn remove_color(edit diary: Diary, id: ColorId) {
  claim every other, _ in old diary.colors { diary.colors.has(other) == (other != id) }
  claim every other, lot in old diary.lots { lot.color == id or diary.lots.get(other) == lot }
  claim every other, skein in old diary.skeins {
    (old diary).color_of(skein) == id or diary.skeins.get(other) == skein
  }

  diary.colors.retain((other, _) => other != id)
  for lot in diary.lots.filter((_, lot) => lot.color == id).keys() { remove_lot(edit diary, lot) }
}

// Takes out an entry that was a mistake. Another tab may have moved it since it was seen.
pub fn remove_entry(edit diary: Diary, position: Int, seen: Entry) {
  claim succeeds == ((old diary.entries).get(position) == seen)
  claim if succeeds { diary.entries == (old diary.entries).without(position) }

  if diary.entries.get(position) != seen { fail Refusal.missing }
  _ = diary.entries.remove(position)
}
