// Promises one color's skeins to the motifs that need them. The claims on Plan hold whichever lots
// are wished for, so the search that picks them needs no proof.
import ./units { Length, LotId, MotifId, SkeinId }

// A skein, with what's left of it and how much of that isn't promised yet.
pub data Stock { id: SkeinId, lot: LotId, left: Length, free: Length }

// A motif that needs `need` millimeters. `wish` is the lot to try first, if it isn't begun.
pub data Demand { motif: MotifId, need: Size, begun_in: LotId?, wish: LotId? = none }

// `draws` has what the motif is promised from each skein of the plan, in order.
pub data Booking { demand: Demand, lot: LotId?, draws: List<Length>, missing: Size }

pub type Plan { pub readonly stock: List<Stock>, pub readonly bookings: List<Booking> }
  claim every booking in @bookings { booking.draws.size == @stock.size }
  // No skein is promised beyond its remaining length, to all the commissions together.
  claim every at, skein in @stock {
    @bookings.sum(booking => Int(booking.draws[at])) + skein.free == skein.left
  }
  // A planned motif never mixes dye lots, either with itself or with what's already stitched.
  claim every booking in @bookings {
    every at, skein in @stock { booking.draws[at] == 0 or booking.lot == skein.lot }
  }
  claim every booking in @bookings {
    booking.demand.begun_in is none or booking.lot == booking.demand.begun_in
  }
  // A motif is either promised all that it needs, or marked with exactly what's missing.
  claim every booking in @bookings { booking.draws.sum() + booking.missing == booking.demand.need }
  // Nobody is told to begin a motif in a lot that can't finish it.
  claim every booking in @bookings {
    booking.missing == 0 or booking.lot == booking.demand.begun_in
  }
  // No motif goes short while a lot that it could use has enough unpromised thread.
  claim every booking in @bookings { booking.missing == 0 or is_beyond(booking.demand, @stock) }
  // She's told to unpick a motif only if its lot can't finish it beside the other begun motifs
  // that it does finish. Thread that's held for a stranded or an unbegun motif is no excuse.
  claim every booking in @bookings {
    if booking.missing > 0 and booking.demand.begun_in is some(lot) {
      booking.demand.need + under_way_in(@bookings, lot) > left_in(@stock, lot)
    }
  }

spec fn is_beyond(demand: Demand, stock: [Stock]) -> Bool {
  match demand.begun_in {
    some(lot) => free_in(stock, lot) == 0
    none => every skein in stock { free_in(stock, skein.lot) < demand.need }
  }
}

spec fn free_in(stock: [Stock], lot: LotId) -> Int {
  stock.sum(skein => if skein.lot == lot { Int(skein.free) } else { 0 })
}

spec fn left_in(stock: [Stock], lot: LotId) -> Int {
  stock.sum(skein => if skein.lot == lot { Int(skein.left) } else { 0 })
}

spec fn under_way_in(bookings: [Booking], lot: LotId) -> Int {
  bookings.sum(it => if it.demand.begun_in == lot and it.missing == 0 { it.demand.need } else { 0 })
}

// Books the demands in order, so an earlier one has first call on the thread.
pub fn Plan.new(stock: [Stock], demands: [Demand]) -> Plan {
  proved require every skein in stock { skein.free == skein.left }
  claim result.bookings.map(booking => booking.demand) == demands
  claim are_same_skeins(result.stock, stock)

  var plan = Plan { stock, bookings: [] }
  for demand in demands { plan.book(demand) }

  plan
}

pub spec fn are_same_skeins(now: [Stock], was: [Stock]) -> Bool {
  now.size == was.size and every at, skein in now { skein == Stock { ..was[at], free: skein.free } }
}

fn Plan.book(edit self, demand: Demand) {
  lot = choose_lot(@stock, demand)
  (draws, missing) = draw(edit @stock, lot, demand.need)
  @bookings.push(Booking { demand, lot, draws, missing })
}

// A begun motif keeps its lot even if that's too short. What there is then stays set aside for it.
fn choose_lot(stock: [Stock], demand: Demand) -> LotId? {
  if demand.begun_in is some(lot) { return lot }
  if demand.wish is some(lot) and unpromised(stock, lot) >= demand.need { return lot }
  stock.first_where(skein => unpromised(stock, skein.lot) >= demand.need)?.lot
}

pub fn unpromised(stock: [Stock], lot: LotId) -> Int {
  claim result == free_in(stock, lot)

  stock.filter(skein => skein.lot == lot).sum(skein => Int(skein.free))
}

// Takes up to `need` from the lot's skeins. Returns what each one gave, and what's still missing.
fn draw(edit stock: List<Stock>, lot: LotId?, need: Size) -> (List<Length>, Size) {
  claim result.0.size == stock.size and stock.size == old stock.size
  claim every at, skein in stock { skein == Stock { ..(old stock)[at], free: skein.free } }
  claim every at, skein in stock { skein.free + result.0[at] == (old stock)[at].free }
  claim every at, skein in stock { result.0[at] == 0 or lot == skein.lot }
  claim result.0.sum() + result.1 == need
  claim result.1 == 0 or every skein in stock { lot != skein.lot or skein.free == 0 }
  claim if lot is some(chosen) { result.1 == max(0, need - free_in(old stock, chosen)) }

  var draws = List<Length>(), missing = need
  for edit skein in stock {
    length: Length = if lot == skein.lot { min(Int(skein.free), missing) } else { 0 }
    skein.free -= length
    missing -= length
    draws.push(length)
  }

  (draws, missing)
}
