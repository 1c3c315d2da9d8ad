// Promises one color's skeins to the motifs that need them. The claims on Plan hold whichever lots
// are wished for, so the search that picks them needs no proof.
import ./units { Length, LotId, MotifId, SkeinId }

// A skein, with what's left of it and how much of that isn't promised yet.
pub data Stock { id: SkeinId, lot: LotId, left: Length, free: Length }

// A motif that needs `need` millimeters. `wish` is the lot to try first, if it isn't begun.
pub data Demand { motif: MotifId, need: Size, begun_in: LotId?, wish: LotId? = none }

// `draws` has what the motif is promised from each skein of the plan, in order.
pub data Booking { demand: Demand, lot: LotId?, draws: List<Length>, missing: Size }

pub type Plan { pub readonly stock: List<Stock>, pub readonly bookings: List<Booking> }
  claim every booking in @bookings { booking.draws.size == @stock.size }
  // No skein is promised beyond its remaining length, to all the commissions together.
  claim every at, skein in @stock {
    @bookings.sum(booking => Int(booking.draws[at])) + skein.free == skein.left
  }
  // A planned motif never mixes dye lots, either with itself or with what's already stitched.
  claim every booking in @bookings {
    every at, skein in @stock { booking.draws[at] == 0 or booking.lot == skein.lot }
  }
  claim every booking in @bookings {
    booking.demand.begun_in is none or booking.lot == booking.demand.begun_in
  }
  // A motif is either promised all that it needs, or marked with exactly what's missing.
  claim every booking in @bookings { booking.draws.sum() + booking.missing == booking.demand.need }
  // Nobody is told to begin a motif in a lot that can't finish it.
  claim every booking in @bookings {
    booking.missing == 0 or booking.lot == booking.demand.begun_in
  }
  // No motif goes short while a lot that it could use has enough unpromised thread.
  claim every booking in @bookings { booking.missing == 0 or is_beyond(booking.demand, @stock) }
  // She's told to unpick a motif only if its lot can't finish it beside the other begun motifs
  // that it does finish. Thread that's held for a stranded or an unbegun motif is no excuse.
  claim every booking in @bookings {
    if booking.missing > 0 and booking.demand.begun_in is not none {
      is_too_large(booking.demand, @stock, @bookings)
    }
  }

spec fn is_beyond(demand: Demand, stock: [Stock]) -> Bool {
  match demand.begun_in {
    some(lot) => free_in(stock, lot) == 0
    none => every skein in stock { free_in(stock, skein.lot) < demand.need }
  }
}

spec fn free_in(stock: [Stock], lot: LotId) -> Int {
  stock.sum(skein => if skein.lot == lot { Int(skein.free) } else { 0 })
}

spec fn is_too_large(demand: Demand, stock: [Stock], bookings: [Booking]) -> Bool {
  demand.begun_in is some(lot) and demand.need + under_way_in(bookings, lot) > left_in(stock, lot)
}

spec fn left_in(stock: [Stock], lot: LotId) -> Int {
  stock.sum(skein => if skein.lot == lot { Int(skein.left) } else { 0 })
}

spec fn under_way_in(bookings: [Booking], lot: LotId) -> Int {
  bookings.sum(it => if it.demand.begun_in == lot and it.missing == 0 { it.demand.need } else { 0 })
}

// Begun motifs come first, since they have no choice of lot. One that's too large for its lot gets
// what's left when those that fit have had theirs. Otherwise an earlier demand has first call.
pub fn Plan.new(stock: [Stock], demands: [Demand]) -> Plan {
  proved require every skein in stock { skein.free == skein.left }
  claim is_permutation(result.bookings.map(booking => booking.demand), demands)
  claim are_same_skeins(result.stock, stock)

  var plan = Plan { stock, bookings: [] }, stranded = List<Demand>()
  for at, demand in demands {
    invariant is_permutation(
      plan.bookings.map(booking => booking.demand) + stranded,
      demands[..at].filter(it => it.begun_in is not none),
    )
    invariant every lot: LotId {
      free_in(plan.stock, lot) + under_way_in(plan.bookings, lot) == left_in(plan.stock, lot)
    }

    invariant every it in stranded { is_too_large(it, plan.stock, plan.bookings) }

    lot = demand.begun_in else continue
    if unpromised(plan.stock, lot) >= demand.need {
      plan.book(demand)
    } else {
      stranded.push(demand)
    }
  }

  rest = stranded + demands.filter(demand => demand.begun_in is none)
  spec first = plan.bookings.map(booking => booking.demand)
  for at, demand in rest {
    invariant plan.bookings.map(booking => booking.demand) == first + rest[..at]
    invariant every it in rest {
      it.begun_in is none or is_too_large(it, plan.stock, plan.bookings)
    }

    plan.book(demand)
  }

  plan
}

pub spec fn are_same_skeins(now: [Stock], was: [Stock]) -> Bool {
  now.size == was.size and every at, skein in now { skein == Stock { ..was[at], free: skein.free } }
}

fn Plan.book(edit self, demand: Demand) {
  proved require if demand.begun_in is some(lot) {
    demand.need <= free_in(@stock, lot) or is_too_large(demand, @stock, @bookings)
  }

  claim @bookings.map(it => it.demand) == old @bookings.map(it => it.demand) + [demand]
  claim are_same_skeins(@stock, old @stock)
  claim every lot: LotId {
    left_in(@stock, lot) == left_in(old @stock, lot)
      and under_way_in(@bookings, lot) >= under_way_in(old @bookings, lot)
  }

  claim if demand.begun_in is some(own) and demand.need <= free_in(old @stock, own) {
    every lot: LotId {
      free_in(@stock, lot) + under_way_in(@bookings, lot)
        == free_in(old @stock, lot) + under_way_in(old @bookings, lot)
    }
  }

  lot = choose_lot(@stock, demand)
  (draws, missing) = draw(edit @stock, lot, demand.need)
  prove every other: LotId { 0 <= free_in(@stock, other) <= free_in(old @stock, other) }
  @bookings.push(Booking { demand, lot, draws, missing })
}

// A begun motif keeps its lot even if that's too short. What there is then stays set aside for it.
fn choose_lot(stock: [Stock], demand: Demand) -> LotId? {
  if demand.begun_in is some(lot) { return lot }
  if demand.wish is some(lot) and unpromised(stock, lot) >= demand.need { return lot }
  stock.first_where(skein => unpromised(stock, skein.lot) >= demand.need)?.lot
}

pub fn unpromised(stock: [Stock], lot: LotId) -> Int {
  claim result == free_in(stock, lot)

  stock.filter(skein => skein.lot == lot).sum(skein => Int(skein.free))
}

// Takes up to `need` from the lot's skeins. Returns what each one gave, and what's still missing.
fn draw(edit stock: List<Stock>, lot: LotId?, need: Size) -> (List<Length>, Size) {
  claim result.0.size == stock.size and stock.size == old stock.size
  claim every at, skein in stock { skein == Stock { ..(old stock)[at], free: skein.free } }
  claim every at, skein in stock { skein.free + result.0[at] == (old stock)[at].free }
  claim every at, skein in stock { result.0[at] == 0 or lot == skein.lot }
  claim result.0.sum() + result.1 == need
  claim result.1 == 0 or every skein in stock { lot != skein.lot or skein.free == 0 }
  claim if lot is some(chosen) { result.1 == max(0, need - free_in(old stock, chosen)) }

  var draws = List<Length>(), missing = need
  for edit skein in stock {
    length: Length = if lot == skein.lot { min(Int(skein.free), missing) } else { 0 }
    skein.free -= length
    missing -= length
    draws.push(length)
  }

  (draws, missing)
}
