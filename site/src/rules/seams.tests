test "a new motif goes in the middle, or else clear of the others" {
  var taken = List<Spot>()
  for _ in 0..8 {
    spot = free_spot(taken, 9)
    expect taken.all(other => gap(spot, other) >= 4.0)
    taken.push(spot)
  }

  expect (taken[0].x, taken[0].y) == (60, 45)
}

test "the largest motif finds a place on a cloth that's full" {
  expect free_spot([Spot { x: 60, y: 45, radius: 30 }], 30).radius == 30
}
