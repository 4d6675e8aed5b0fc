// The guideways, and the curves that join them.
import gpu
import graphics { RenderPass }
import shading { Rgba, Vec2, fract, mix, rgb, smoothstep }
import ../map/arc { Arc }
import ../map/web { Web, opposite }
import ./lens { Lens }
import ./path { lane_offset, lane_width, turn_point, turn_reach }

const deck = rgb(0.005, 0.008, 0.019)
const rail = rgb(0.04, 0.055, 0.1)

// The deck shows four lanes each way. A pod in a further one rides just off its edge.
const half_width = lane_offset(3.6)
const slices = 40

// A strip of deck. A turn leads from `arc` to `onto`, and any other strip lies along `arc`.
data Strip { arc: Arc, onto: Arc, is_turn: Bool }

pub type Guideways { strips: gpu.Buffer<Strip> }

pub fn Guideways.of(web: Web) -> Guideways {
  var strips = List<Strip>()
  for id, link in web.links {
    if not link.is_open { continue }
    if id < opposite(id) {
      strips.push(Strip { arc: link.arc, onto: link.arc, is_turn: false })
    }

    for exit in web.junctions[link.to].exits {
      if exit <= opposite(id) or not web.links[exit].is_open { continue }
      strips.push(Strip { arc: link.arc, onto: web.links[exit].arc, is_turn: true })
    }
  }

  Guideways { strips: gpu.Buffer.of(strips) }
}

// `along` goes from 0 to 1.
fn Strip.point(self, along: F32, aside: F32) -> Vec2 {
  if @is_turn {
    return turn_point(@arc, @onto, mix(-turn_reach, turn_reach, along), aside)
  }

  @arc.point(mix(turn_reach, @arc.length - turn_reach, along), aside)
}

// Every curb is drawn before any deck, so that only those on the outside of a junction show.
pub fn Guideways.draw(self, edit pass: RenderPass, lens: Lens) {
  curb = half_width + max(0.25, lens.pixel * 0.35)
  @draw_strips(edit pass, lens, aside => rail.with_alpha(lens.cover(aside - curb)))
  @draw_strips(edit pass, lens, aside => deck.with_alpha(lens.cover(aside - half_width)))
  if lens.pixel < 0.4 { @draw_strips(edit pass, lens, aside => rails(aside, lens)) }
}

// `color` is given how far a pixel is from the center line.
fn Guideways.draw_strips(self, edit pass: RenderPass, lens: Lens, color: pure fn(F32) -> Rgba) {
  pass.draw(
    :triangle_strip,
    2 * (slices + 1),
    @strips.size,
    :alpha,
    (corner, id) => {
      strip = @strips.items()[id]
      if not lens.shows(strip.arc.middle, strip.arc.length / 2 + 2 * turn_reach) { return none }
      aside = (F32(corner % 2) * 2 - 1) * (half_width + 0.3 + lens.pixel)
      (lens.camera.project(strip.point(F32(corner / 2) / slices, aside)), aside)
    },
    (_, aside, _) => color(aside.abs()),
  )
}

fn rails(aside: F32, lens: Lens) -> Rgba {
  from_rail = (fract((aside - lane_offset(0)) / lane_width + 0.5) - 0.5) * lane_width
  rail.with_alpha(lens.line(from_rail, 0.12) * smoothstep(0.4, 0.15, lens.pixel) * 0.6)
}
