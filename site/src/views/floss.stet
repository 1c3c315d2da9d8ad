// How thread looks on the screen.
import colors { Color }
import ../rules/diary { Diary, Shade, Shape }
import ../rules/units { ColorId, LotId }
import ./shapes

// A lot's shade is drawn a little stronger than life, so that it can be seen on a screen.
pub fn tint(diary: Diary, color: ColorId, lot: LotId?) -> Color {
  shade = if lot is some(id) { diary.lots[id].shade } else { 0 }
  shaded(diary.colors[color].swatch, shade)
}

pub fn shaded(swatch: Color, shade: Shade) -> Color { lightened(swatch, F64(shade) * 0.04) }

fn lightened(color: Color, amount: F64) -> Color {
  (lightness, a, b) = color.to_oklab()
  colors.oklab((lightness + amount).clamp(0.0, 1.0), a, b)
}

// Stitches are drawn in a few interleaved layers, so that they seem to lie over each other.
const layers = 3

// A shape with `done` of its `total` stitches sewn, and the rest sketched.
pub view Embroidery(shape: Shape, radius: Int, color: Color, done: Int, total: Int) {
  live stitches = shapes.stitches(shape, F64(radius))
  live sewn = if done == total { @stitches.size } else { (@stitches.size * done).floor_div(total) }

  <path class="sketch" d={@stitches[@sewn..].join("")} stroke={lightened(color, -0.06)}/>
  for layer in 0..layers {
    path = @stitches[..@sewn].chunks(layers).list().filter_map(group => group.get(layer)).join("")
    tone = F64(layer - 1) * 0.03
    <path class="thread-shadow" d={path} stroke={lightened(color, -0.2)}/>
    <path class="thread" d={path} stroke={lightened(color, tone)}/>
    <path class="thread-sheen" d={path} stroke={lightened(color, tone + 0.16)}/>
  }
}
