// The ground is divided into hexagonal districts of seven colors, so that no two neighbors match.
// A pod has the color of the district that it's going to.
import shading { Rgb, Vec2, floor, modulo, noise, srgb, vec2 }

const district_width: F32 = 520

const palette: [Rgb; 7] = [
  srgb(0xff5a6e),
  srgb(0x35e0c8),
  srgb(0xffb02e),
  srgb(0x4d9bff),
  srgb(0xb4f04a),
  srgb(0xff7de0),
  srgb(0xa583ff),
]

pub fn district_color(place: Vec2) -> Rgb {
  // Three districts meet near the origin, so even a small web there has several colors.
  at = place / district_width + vec2(0.5, 0.25) + (noise(place / 240) - 0.5) * 0.25

  // A hexagonal grid's centers lie on two rectangular grids.
  period = vec2(1, 1.732)
  even = (at / period + 0.5).map(floor)
  odd = (at / period).map(floor) + 0.5
  center = if (at - even * period).length() < (at - odd * period).length() { even } else { odd }
  palette[modulo(center.x + 5 * center.y + 0.5, 7).to_int_clamped(0, 6)]
}
