const first = LotId(1)
const second = LotId(2)

fn skein(id: Int, lot: LotId, left: Length) -> Stock {
  Stock { id: SkeinId(id), lot, left, free: left }
}

fn demand(need: Size, begun_in: LotId? = none, wish: LotId? = none) -> Demand {
  Demand { motif: MotifId(need), need, begun_in, wish }
}

test "a motif may span two skeins of a lot, and two motifs may share one" {
  plan = Plan([skein(1, first, 300), skein(2, first, 800)], [demand(500), demand(600)])
  expect plan.bookings.map(booking => booking.draws) == [[300, 200], [0, 600]]
}

test "two lots that would only do together don't cover a motif" {
  plan = Plan([skein(1, first, 300), skein(2, second, 300)], [demand(301, wish: first)])
  expect plan.bookings[0].lot is none and plan.bookings[0].missing == 301
}

test "a wish is granted if it can be, and otherwise another lot stands in" {
  stock = [skein(1, first, 300), skein(2, second, 300)]
  plan = Plan(stock, [demand(200, wish: second), demand(150, wish: second)])
  expect plan.bookings.map(booking => booking.lot) == [some(second), some(first)]
}

test "a begun motif keeps the rest of its lot, though another lot has plenty" {
  stock = [skein(1, first, 300), skein(2, second, 8000)]
  plan = Plan(stock, [demand(350, begun_in: first), demand(10, wish: first)])
  expect plan.bookings.map(booking => (booking.lot, Int(booking.missing)))
    == [(some(first), 50), (some(second), 0)]
}
