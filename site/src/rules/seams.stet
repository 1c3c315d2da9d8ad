// How easily the eye picks out a change of dye lot between two motifs of one color.
import ./diary { Shade, Spot, cloth_height, cloth_width }

pub type Spacing = touching | close | apart

// The bare cloth between two motifs.
pub fn gap(a: Spot, b: Spot) -> F64 {
  max(0.0, F64(a.x - b.x).hypot(F64(a.y - b.y)) - F64(a.radius + b.radius))
}

pub fn spacing(a: Spot, b: Spot) -> Spacing {
  if gap(a, b) <= 1.0 { :touching } else if gap(a, b) < 12.0 { :close } else { :apart }
}

// Shades are hard to compare across bare cloth, so this falls steeply with the gap. It never
// reaches zero, since no change at all is best.
pub fn nearness(a: Spot, b: Spot) -> Int {
  (1_000_000.0 / (gap(a, b) + 4.0).powi(2)).to_int_clamped(1)
}

// How unlike two different lots are. Even a good match counts for something, and a lot that hasn't
// been bought yet, which has no shade, is taken to be a middling one.
pub fn contrast(a: Shade?, b: Shade?) -> Int {
  if a is some(one) and b is some(other) { 1 + (one - other).abs() } else { 3 }
}

// A place for a new motif: as near the middle as it can be with room round it, or else wherever
// it has the fewest neighbors.
pub fn free_spot(taken: [Spot], radius: Int) -> Spot {
  var spots = List<Spot>()
  for x in radius..=cloth_width - radius by 3 {
    for y in radius..=cloth_height - radius by 3 { spots.push(Spot { x, y, radius }) }
  }

  spots.min_by(
    spot => (
      taken.count(other => gap(spot, other) < 4.0),
      (spot.x - cloth_width / 2).pow(2) + (spot.y - cloth_height / 2).pow(2),
    )
  ) else panic("the largest motif fits on the cloth")
}
