// What the stitcher should know ahead of time.
import time
import ./diary { Event }
import ./forecast { Forecast }
import ./seams { Spacing }
import ./units { ColorId, CommissionId, LotId, MotifId }

// The motifs of one lot, or of the lot that has yet to be bought.
pub data LotGroup { lot: LotId?, motifs: List<MotifId> }

// A color that a design will have in several lots. `nearest` are the two closest motifs that
// differ and aren't both finished.
pub data LotChange {
  color: ColorId,
  groups: List<LotGroup>,
  nearest: (MotifId, MotifId),
  spacing: Spacing,
}

// `uncovered_need` is what it takes to cover the short motifs that aren't begun.
pub data Shortage { color: ColorId, motifs: List<MotifId>, uncovered_need: Int }

// Once a color is finished, nothing can be done about its lots, so it's left out.
pub fn lot_changes(forecast: Forecast, commission: CommissionId) -> List<LotChange> {
  // A change of lot is never judged by two finished motifs.
  claim every change in result {
    is_unfinished(forecast, change.nearest.0) or is_unfinished(forecast, change.nearest.1)
  }

  if forecast.diary.commissions[commission].is_put_away { return [] }
  forecast.diary.colors.keys().filter_map(color => {
    motifs = forecast.motifs_of(commission).filter(id => forecast.diary.motifs[id].color == color)
    if motifs.all(id => forecast.standing(id) is :finished(_)) { return none }
    groups = by_lot(forecast, motifs)
    (a, b) = try nearest_across(forecast, groups)
    spacing = seams.spacing(forecast.diary.motifs[a].spot, forecast.diary.motifs[b].spot)
    LotChange { color, groups, nearest: (a, b), spacing }
  })
}

spec fn is_unfinished(forecast: Forecast, id: MotifId) -> Bool {
  forecast.diary.motifs.get(id) is some(motif) and forecast.done(id) < motif.stitches
}

fn by_lot(forecast: Forecast, motifs: [MotifId]) -> List<LotGroup> {
  var groups = Map<LotId?, List<MotifId>>()
  for id in motifs {
    groups.get_or_insert(forecast.standing(id).lot(), []).push(id)
  }

  groups.map((lot, members) => LotGroup { lot, motifs: members }).sorted_by(it => it.lot is none)
}

fn nearest_across(forecast: Forecast, groups: [LotGroup]) -> (MotifId, MotifId)? {
  motifs = forecast.diary.motifs
  var pairs = List<(MotifId, MotifId)>()
  for at, group in groups {
    for later in groups[at + 1..] {
      pairs.append(group.motifs.flat_map(a => later.motifs.map(b => (a, b))))
    }
  }

  pairs
    .filter(
      ((a, b)) => forecast.done(a) < motifs[a].stitches or forecast.done(b) < motifs[b].stitches
    )
    .min_by(((a, b)) => seams.gap(motifs[a].spot, motifs[b].spot))
}

pub fn shortages(forecast: Forecast) -> List<Shortage> {
  // Any motif that can't be covered is named, and no other is.
  claim every color, plan in forecast.plans {
    every booking in plan.bookings {
      booking.missing == 0
        or result.any(it => it.color == color and it.motifs.has(booking.demand.motif))
    }
  }

  claim every shortage in result { is_real(forecast, shortage) }

  var found = List<Shortage>()
  for color, plan in forecast.plans {
    short = plan.bookings.filter(booking => booking.missing > 0)
    if short.is_empty() { continue }
    uncovered_need =
      short.filter(booking => booking.lot is none).sum(booking => Int(booking.missing))
    found.push(Shortage {
      color,
      motifs: short.map(booking => booking.demand.motif),
      uncovered_need,
    })
  }

  found
}

spec fn is_real(forecast: Forecast, shortage: Shortage) -> Bool {
  plan = forecast.plans.get(shortage.color) else return false
  every motif in shortage.motifs {
    plan.bookings.any(it => it.demand.motif == motif and it.missing > 0)
  }
}

// Whether she can be told that no change of lot lies ahead, and that every motif is covered.
pub fn is_all_clear(forecast: Forecast, commission: CommissionId) -> Bool {
  // Each motif of the design is then finished, or is promised all the thread that it needs.
  claim if result {
    every id, motif in forecast.diary.motifs {
      if motif.commission == commission and not motif.is_dropped {
        forecast.standing(id) is :finished(_) | :under_way(_) | :planned(_)
      }
    }
  }

  not forecast.diary.commissions[commission].is_put_away
    and lot_changes(forecast, commission).is_empty()
    and shortages(forecast).is_empty()
}

const pace_days = 28

// The day that the thread promised in a color will be gone, at the pace of the last four weeks.
pub fn lasts_until(forecast: Forecast, color: ColorId, today: time.Date) -> time.Date? {
  first_day = try forecast.diary.entries.map(entry => entry.day).min()
  days = min(pace_days, time.days_between(first_day, today) + 1)
  recent = forecast.diary.entries.filter(entry => 0 <= time.days_between(entry.day, today) < days)
  used = recent.sum(entry => thread_used(forecast, color, entry.event))
  if used == 0 { return none }
  promised = forecast.plans[color].stock.sum(skein => Int(skein.left - skein.free))
  today.plus_days(promised * days / used)
}

fn thread_used(forecast: Forecast, color: ColorId, event: Event) -> Int {
  :stitched(motif, _, count, stitch, strands) = event else return 0
  if forecast.diary.motifs[motif].color != color { return 0 }
  forecast.estimate.rates.length_of(Map.of_pairs([(stitch, count * strands)]))
}
