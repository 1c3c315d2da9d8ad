test "a new motif goes in the middle, or else clear of the others" {
  var taken = List<Spot>()
  for _ in 0..8 {
    spot = free_spot(taken, 9)
    expect taken.all(other => gap(spot, other) >= 4.0)
    taken.push(spot)
  }

  expect (taken[0].x, taken[0].y) == (60, 45)
}

test "the largest motif finds a place on a cloth that's full" {
  expect free_spot([Spot { x: 60, y: 45, radius: 30 }], 30).radius == 30
}

// The search's plain model shares these two, so they're worked out by hand.
test "a change shows less with the square of the gap, and never not at all" {
  rose = Spot { x: 10, y: 10, radius: 5 }
  others = [(10, 10, 5), (20, 10, 5), (22, 26, 9), (120, 90, 1)]
  expect others.map(((x, y, radius)) => nearness(rose, Spot { x, y, radius }))
    == [62_500, 62_500, 10_000, 55]
}

test contrast {
  0, 0    => 1
  -2, 2   => 5
  1, -1   => 3
  none, 0 => 3
  2, none => 3
}

test "motifs touch up to a gap of 1, and are apart from a gap of 12" {
  rose = Spot { x: 10, y: 10, radius: 5 }
  expect [1, 2, 11, 12].map(gap => spacing(rose, Spot { x: 20 + gap, y: 10, radius: 5 }))
    == [Spacing.touching, :close, :close, :apart]
}
