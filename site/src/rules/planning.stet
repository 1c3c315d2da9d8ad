// Makes a color's plan from the diary. Every commission is in the one plan, so they can't each
// count on the same thread.
import ./diary { Diary, Motif }
import ./estimate { Estimate }
import ./plan { Demand, Plan, Stock }
import ./sharing { Sharing }
import ./units { ColorId, LotId, MotifId }
import ./wishing

pub fn plan_color(diary: Diary, estimate: Estimate, color: ColorId) -> Plan {
  claim lists_the_skeins(diary, estimate, color, result.stock)
  claim lists_the_motifs(diary, estimate, color, result.bookings.map(booking => booking.demand))

  stock = stock_of(diary, estimate, color)
  demands = demands_of(diary, estimate, color)
  begun = Plan(stock, demands.filter(demand => demand.begun_in is not none))
  wishes = wishing.find_wishes(Sharing(diary, estimate, color, demands, begun))
  Plan(stock, with_wishes(demands, wishes))
}

// A plan draws on all the skeins of its color as they are now, on no others, and on none twice.
pub spec fn lists_the_skeins(
  diary: Diary,
  estimate: Estimate,
  color: ColorId,
  stock: [Stock],
) -> Bool {
  are_real = every listed in stock {
    diary.skeins.get(listed.id) is some(skein)
      and diary.color_of(skein) == color
      and listed.lot == skein.lot
      and listed.left == estimate.left(listed.id, skein)
  }

  are_all = every id, skein in diary.skeins {
    diary.color_of(skein) != color or stock.any(listed => listed.id == id)
  }

  are_distinct = every at, listed in stock {
    every earlier in 0..at { stock[earlier].id != listed.id }
  }

  are_real and are_all and are_distinct
}

// Every motif of the color that's waiting for thread is in its plan, so it's either covered or
// marked as short. No other is, which would hold thread for nothing. None is there twice, which
// could give it two lots.
pub spec fn lists_the_motifs(
  diary: Diary,
  estimate: Estimate,
  color: ColorId,
  demands: [Demand],
) -> Bool {
  are_real = every demand in demands { is_real_demand(diary, estimate, color, demand) }
  are_all = every id, motif in diary.motifs {
    if motif.color == color and needs_thread(diary, estimate, id, motif) {
      demands.any(demand => demand.motif == id)
    }
  }

  are_real and are_all and is_each_once(demands)
}

pub spec fn is_real_demand(
  diary: Diary,
  estimate: Estimate,
  color: ColorId,
  demand: Demand,
) -> Bool {
  diary.motifs.get(demand.motif) is some(motif)
    and motif.color == color
    and needs_thread(diary, estimate, demand.motif, motif)
    and demand.need == estimate.need(demand.motif, motif)
    and demand.begun_in == estimate.tally.progress.lot(demand.motif)
}

// It isn't finished, removed or put away.
pub spec fn needs_thread(diary: Diary, estimate: Estimate, id: MotifId, motif: Motif) -> Bool {
  estimate.tally.progress.done(id) < motif.stitches
    and not motif.is_dropped
    and diary.commissions.get(motif.commission) is some(commission)
    and not commission.is_put_away
}

pub spec fn is_each_once(demands: [Demand]) -> Bool {
  every at, demand in demands {
    every earlier in 0..at { demands[earlier].motif != demand.motif }
  }
}

// Open skeins come first, so that they're used up before another is opened.
fn stock_of(diary: Diary, estimate: Estimate, color: ColorId) -> List<Stock> {
  claim lists_the_skeins(diary, estimate, color, result)
  claim every skein in result { skein.free == skein.left }

  var stock = List<Stock>()
  for id, skein in diary.skeins {
    if diary.color_of(skein) != color { continue }
    left = estimate.left(id, skein)
    stock.push(Stock { id, lot: skein.lot, left, free: left })
  }

  stock.sorted_by(skein => estimate.tally.usage.state(skein.id) == :sealed)
}

// The earliest commission comes first, and within it the motif that's hardest to fit.
fn demands_of(diary: Diary, estimate: Estimate, color: ColorId) -> List<Demand> {
  claim lists_the_motifs(diary, estimate, color, result)

  var demands = List<Demand>()
  for id, motif in diary.motifs {
    if motif.color == color and diary.is_wanted(motif) and estimate.stitches_to_do(id, motif) > 0 {
      begun_in = estimate.tally.progress.lot(id)
      demands.push(Demand { motif: id, need: estimate.need(id, motif), begun_in })
    }
  }

  demands.sorted_by(demand => (diary.rank(diary.motifs[demand.motif]), -demand.need))
}

// The motifs that the search left waiting come last, so that they can't take what it meant for
// others.
fn with_wishes(demands: [Demand], wishes: Map<MotifId, LotId>) -> List<Demand> {
  claim every demand in demands {
    result.has(Demand { ..demand, wish: wishes.get(demand.motif) })
  }

  claim every wished in result {
    demands.any(demand => wished == Demand { ..demand, wish: wished.wish })
  }

  claim if is_each_once(demands) { is_each_once(result) }

  demands
    .map(demand => Demand { ..demand, wish: wishes.get(demand.motif) })
    .sorted_by(demand => demand.wish is none)
}
