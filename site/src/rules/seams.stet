// How easily the eye picks out a change of dye lot between two motifs of one color.
import ./diary { Shade, Spot }

pub type Spacing = touching | close | apart

// The bare cloth between two motifs.
pub fn gap(a: Spot, b: Spot) -> F64 {
  max(0.0, F64(a.x - b.x).hypot(F64(a.y - b.y)) - F64(a.radius + b.radius))
}

pub fn spacing(a: Spot, b: Spot) -> Spacing {
  if gap(a, b) <= 1.0 { :touching } else if gap(a, b) < 12.0 { :close } else { :apart }
}

// Shades are hard to compare across bare cloth, so this falls steeply with the gap. It never
// reaches zero, since no change at all is best.
pub fn nearness(a: Spot, b: Spot) -> Int {
  (1_000_000.0 / (gap(a, b) + 4.0).powi(2)).to_int_clamped(1)
}

// How unlike two different lots are. Even a good match counts for something, and a lot that hasn't
// been bought yet, which has no shade, is taken to be a middling one.
pub fn contrast(a: Shade?, b: Shade?) -> Int {
  if a is some(one) and b is some(other) { 1 + (one - other).abs() } else { 3 }
}
