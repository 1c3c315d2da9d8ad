// The stitches that draw each shape, as pieces of an SVG path, in the order that they'd be sewn.
// A shape is centered on the origin, and a larger one gets more stitches, and not thicker ones.
import ../rules/diary { Shape }

// The distance between two threads that lie side by side.
const pitch = 0.62

const golden_angle = 137.5

type Point { x: F64, y: F64 }

pub fn stitches(shape: Shape, radius: F64) -> List<Text> {
  match shape {
    :rose => rose(radius)
    :daisy => daisy(radius)
    :leaf => leaf(radius)
    :sprig => sprig(radius)
    :berries => knots(radius, 2.3)
    :star => star(radius)
    :heart => heart(radius)
    :butterfly => butterfly(radius)
  }
}

fn at(x: F64, y: F64) -> Point { Point { x, y } }

// Angles are in degrees, clockwise from straight up.
fn Point.toward(self, angle: F64, distance: F64) -> Point {
  at(@x + distance * angle.to_radians().sin(), @y - distance * angle.to_radians().cos())
}

fn Point.between(self, other: Point, share: F64) -> Point {
  at(@x + (other.x - @x) * share, @y + (other.y - @y) * share)
}

fn Point.written(self) -> Text { "{@x.to_fixed(2)} {@y.to_fixed(2)}" }

const middle = at(0.0, 0.0)

fn line(from: Point, to: Point) -> Text { "M{from.written()}L{to.written()}" }

fn curve(from: Point, pull: Point, to: Point) -> Text {
  "M{from.written()}Q{pull.written()} {to.written()}"
}

// Even steps from 0 to 1, about `step` apart along something of this length.
fn shares(length: F64, step: F64 = pitch) -> List<F64> {
  count = (length / step).round().to_int_clamped(1, 500)
  List.filled_by(count + 1, index => F64(index) / F64(count))
}

fn petal(base: Point, angle: F64, length: F64, width: F64) -> List<Text> {
  widest = base.toward(angle, length * 0.68)
  shares(width).map(share => {
    side = share * 2.0 - 1.0
    tip = base
      .toward(angle, length * (1.0 - 0.1 * side * side))
      .toward(angle + 90.0, side * width * 0.16)
    curve(base, widest.toward(angle + 90.0, side * width * 0.9), tip)
  })
}

// A sunflower's spiral of French knots.
fn knots(radius: F64, spacing: F64) -> List<Text> {
  count = (3.0 * (radius / spacing).powi(2)).to_int_clamped(1, 2000)
  List.filled_by(count, index => {
    center = middle.toward(F64(index) * golden_angle, spacing * 0.54 * (F64(index) + 0.3).sqrt())
    size = (spacing * 0.2).to_fixed(2)
    "M{center.toward(0.0, spacing * 0.2).written()}a{size} {size} 0 1 0 0.01 0"
  })
}

fn rose(radius: F64) -> List<Text> {
  shares(radius, 0.075).map(share => {
    reach = 0.3 + (radius - 0.6) * share.pow(0.72)
    angle = share * radius / 0.075 * golden_angle
    curve(
      middle.toward(angle, reach * 0.84),
      middle.toward(angle + 42.0, reach * 1.3),
      middle.toward(angle + 84.0, reach * 0.92),
    )
  })
}

fn daisy(radius: F64) -> List<Text> {
  angles = List.filled_by(9, index => F64(index) * 40.0)
  angles.flat_map(
    angle => petal(middle.toward(angle, radius * 0.3), angle, radius * 0.7, radius * 0.3)
  ) + knots(radius * 0.24, 1.1)
}

// Fishbone stitch, from the tip down.
fn leaf(radius: F64) -> List<Text> {
  blade = shares(radius * 1.35).flat_map(share => {
    rib = at(0.0, radius * (share * 1.45 - 0.62))
    half_width = radius * 0.5 * (share.pow(1.15) * 165.0).to_radians().sin()
    [-1.0, 1.0].map(side => line(rib, at(side * half_width, radius * (share * 1.68 - 1.0))))
  })

  blade + [line(at(0.0, radius * -0.5), at(0.0, radius))]
}

fn sprig(radius: F64) -> List<Text> {
  pairs = shares(1.0, 0.2).flat_map(share => {
    node = at(0.0, radius * (0.72 - share * 1.28))
    length = radius * (0.48 - share * 0.18)
    [line(node.toward(180.0, radius * 0.26), node)]
      + [-52.0, 52.0].flat_map(angle => petal(node, angle, length, length * 0.26))
  })

  pairs + petal(at(0.0, radius * -0.56), 0.0, radius * 0.44, radius * 0.1)
}

fn star(radius: F64) -> List<Text> {
  List.filled_by(5, index => F64(index) * 72.0).flat_map(angle => {
    tip = middle.toward(angle, radius)
    shares(radius * 0.78).flat_map(
      share => [-36.0, 36.0].map(
        side => line(
          middle.between(tip, share),
          middle.toward(angle + side, radius * 0.44).between(tip, share),
        )
      )
    )
  })
}

// Each half is a round lobe above a slope that runs down to the point.
fn is_in_heart(x: F64, y: F64) -> Bool {
  (x - 0.48).hypot(y + 0.36) <= 0.5 or (y >= -0.36 and x <= min(0.9, (1.0 - y) * 0.86))
}

// Cross stitch, row by row.
fn heart(radius: F64) -> List<Text> {
  steps = shares(radius * 2.0, min(1.6, radius / 6.0)).map(share => share * 2.0 - 1.0)
  arm = radius / F64(steps.size) * 0.95
  var crosses = List<Text>()
  for down in steps {
    for across in steps {
      if not is_in_heart(across.abs(), down) { continue }
      center = at(across * radius, down * radius)
      for angle in [45.0, 135.0] {
        crosses.push(line(center.toward(angle, arm), center.toward(angle, -arm)))
      }
    }
  }

  crosses
}

fn butterfly(radius: F64) -> List<Text> {
  halves = [-1.0, 1.0].flat_map(side => {
    feeler =
      curve(at(0.0, radius * -0.3), at(0.0, radius * -0.7), at(side * radius * 0.22, radius * -0.8))
    petal(at(side * 0.5, 0.0), side * 56.0, radius, radius * 0.55)
      + petal(at(side * 0.5, 0.3), side * 130.0, radius * 0.72, radius * 0.42)
      + [feeler]
  })

  halves + petal(at(0.0, radius * -0.35), 180.0, radius * 0.85, 0.6)
}
