// The city at night, which grows up wherever there are guideways.
import gpu
import graphics { Frame, RenderPass, Texture }
import shading {
  Camera2d, Quad, Rgb, Vec2, black, direction, floor, fract, noise, rgb, saturate, sin, smoothstep,
  vec2,
}
import ../map/layouts { half_size }
import ./lens { Lens }
import ./stations { Station }

const night = rgb(0.0018, 0.0032, 0.009)
const lamplight = rgb(1, 0.72, 0.42)

// How far from a station the city reaches, in cells.
const walking_distance: F32 = 260
const block_size: F32 = 9

const charted = Camera2d { top_left: (half_size + 300) * -1, size: (half_size + 300) * 2 }

// A small map of the light that the stations shed on the ground.
pub fn chart_city(edit frame: Frame, stations: gpu.Buffer<Station>) -> Texture {
  frame.render_to_texture(256, 192, black.opaque(), (edit pass) => {
    pass.camera = charted
    pass.draw_quads(
      stations,
      :add,
      station => Quad.square(station.at, walking_distance),
      (pixel, station) => {
        nearness = smoothstep(walking_distance, 0, (pixel.position_2d() - station.at).length())
        station.color.with_alpha(nearness * 0.36)
      },
    )
  })
}

pub fn draw(edit pass: RenderPass, city: Texture, lens: Lens) {
  pass.fill(pixel => {
    place = pixel.position_2d()
    shed = city.sample((place - charted.top_left) / charted.size).rgb()
    density = saturate((shed.r + shed.g + shed.b) * 0.7)

    // Dim reds and yellows look like mud, so the light is cooled.
    light = shed * rgb(0.45, 0.65, 1) + rgb(0, 0.1, 0.5) * density
    night
      + light * (0.003 + min(lens.dot, 3) * 0.002)
      + buildings(place, light, density, lens)
      + survey_marks(place, lens) * (1 - density)
  })
}

fn hash(at: Vec2) -> F32 { fract(sin(at.dot(vec2(0.129, 0.783))) * 437.585) }

// Blocks of dim roofs, of which a few have a lamp.
fn buildings(place: Vec2, light: Rgb, density: F32, lens: Lens) -> Rgb {
  bent = place + vec2(sin(place.y / 170), sin(place.x / 210)) * 22
  grid = bent.rotate(direction(0.4)) / block_size
  block = grid.map(floor)
  inside = (grid - block - 0.5) * block_size
  luck = hash(block)
  if luck > density * (0.25 + noise(block / 7)) { return black }

  half = (vec2(fract(luck * 13), fract(luck * 29)) * 0.16 + 0.26) * block_size
  edge = inside.abs() - half
  roof = lens.cover(max(edge.x, edge.y)) * (0.3 + fract(luck * 71))
  lamp = lens.line((inside - half * 0.5).length(), 0.6) * smoothstep(0.8, 1, fract(luck * 47))
  (light + rgb(0.1, 0.25, 0.5)) * (roof * 0.008) + lamplight * (lamp * 0.25)
}

// Faint dots on empty land, which give a sense of scale to someone who's drawing there.
fn survey_marks(place: Vec2, lens: Lens) -> Rgb {
  offset = ((place / 60).map(fract) - 0.5) * 60
  night * (min(8 / lens.dot, 6) * lens.cover(offset.length() - lens.dot))
}
