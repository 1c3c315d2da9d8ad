// What to buy so that every motif is covered, and no change of lot falls within a patch.
import ./advice { Shortage }
import ./allotment { Allotment }
import ./diary { SkeinLength }
import ./forecast { Forecast }
import ./patches { Patch }
import ./trials
import ./units { ColorId, LotId, MotifId }

// The two purchases for a color, which has no `own_lots` if it has no lot. `split` are the patches
// that change lot as the plan stands, and that aren't spoiled.
pub data Item { color: ColorId, own_lots: OwnLots?, new_lot: NewLot, split: List<Patch> }

// If the shop has her lots. Only those that she needs more of are in `skeins`.
pub data OwnLots { skeins: Map<LotId, Size>, spoiled: List<Patch> }

// If it hasn't. `short` are begun motifs, which a new lot can't help.
pub data NewLot { skeins: Size, only_to_cover: Size?, spoiled: List<Patch>, short: List<MotifId> }

pub fn list(forecast: Forecast) -> List<Item> {
  // A color is never left off while one of its motifs is short.
  claim every color, _ in forecast.diary.colors {
    if forecast.plans[color].bookings.any(it => it.missing > 0) {
      result.any(it => it.color == color)
    }
  }

  shortages = advice.shortages(forecast)
  var items = List<Item>()
  for color, _ in forecast.diary.colors {
    shortage: read Shortage? = shortages.first_where(it => it.color == color)
    found = patches.of_color(forecast.diary, forecast.estimate, color)
    split = found.filter(
      it => not it.is_spoiled(forecast.estimate)
        and it.changes_lot(id => forecast.standing(id).lot())
    )

    // The plan then shows that the box is enough for either purchase.
    if shortage is none and split.is_empty() { continue }
    items.push(Item {
      color,
      own_lots: own_lots(forecast, color, found),
      new_lot: new_lot(forecast, color, found, shortage),
      split,
    })
  }

  items
}

fn own_lots(forecast: Forecast, color: ColorId, found: [Patch]) -> OwnLots? {
  Forecast { diary, estimate, .. } = forecast
  sold_in = diary.colors[color].sold_in
  var spare = allotment.spare_by_lot(diary, estimate, color), skeins = Map<LotId, Size>()
  newest = try spare.keys().last()
  for lot, edit length in spare {
    tied = found.filter(it => it.tied_to(estimate) == lot).flat_map(it => it.unbegun(estimate))
    skeins[lot] = skeins_for(allotment.parcel(diary, estimate, tied).need - length, sold_in)
    length += skeins[lot] * sold_in
  }

  topped_up = Allotment(diary, estimate, found, spare)
  if topped_up.fit() is none {
    skeins[newest] += skeins_for(topped_up.newest_last().1, sold_in)
  }

  OwnLots { skeins: skeins.filter((_, count) => count > 0), spoiled: topped_up.spoiled }
}

fn new_lot(forecast: Forecast, color: ColorId, found: [Patch], shortage: read Shortage?) -> NewLot {
  Forecast { diary, estimate, .. } = forecast
  sold_in = diary.colors[color].sold_in
  as_it_is = Allotment.of_box(diary, estimate, color, found)
  skeins = if as_it_is.fit() is none { skeins_for(as_it_is.left_out(), sold_in) } else { 0 }
  to_cover = skeins_for(shortage?.uncovered_need else 0, sold_in)
  short = (shortage?.motifs else []).filter(id => forecast.standing(id) is :stranded(_, _))

  // A new lot that's enough for the waiting motifs may go to keep a patch whole instead, but only
  // if they're in a later commission that has a stranded motif.
  is_offered = 0 < to_cover < skeins
    and (short.is_empty() or trials.new_lot_covers(forecast, color, to_cover * sold_in))
  NewLot {
    skeins,
    only_to_cover: if is_offered { to_cover } else { none },
    spoiled: as_it_is.spoiled,
    short,
  }
}

fn skeins_for(length: Int, sold_in: SkeinLength) -> Size {
  claim result * sold_in >= length and (result == 0 or (result - 1) * sold_in < length)

  max(0, length).ceil_div(sold_in)
}
