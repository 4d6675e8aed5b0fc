// The guideways, and the curves that join them.
import gpu
import graphics { RenderPass }
import shading { Rgba, Vec2, fract, mix, rgb, smoothstep }
import ../map/arc { Arc }
import ../map/web { Web, opposite }
import ../world { Upkeep }
import ./lens { Lens }
import ./path { lane_offset, lane_width, turn_point, turn_reach }

const deck = rgb(0.005, 0.008, 0.019)
const rail = rgb(0.04, 0.06, 0.12)
const rust = rgb(0.14, 0.02, 0.03)

// The deck shows four lanes each way. A pod in a further one rides just off its edge.
pub const half_width = lane_offset(3.6)
const slices = 40

// A turn of more radians than this is too tight to be drawn as a curve of its own.
const hairpin: F32 = 2.2

// A strip of deck. A turn leads from `arc` to `onto`, and any other strip lies along `arc`.
data Strip { arc: Arc, onto: Arc? = none, start: F32, end: F32 }

pub type Guideways { open: gpu.Buffer<Strip>, closing: gpu.Buffer<Strip> }

pub fn Guideways.of(web: Web, upkeep: [Upkeep]) -> Guideways {
  var open = List<Strip>(), closing = List<Strip>()
  for id, link in web.links {
    if link.is_open() { open.append(far_end(web, id)) }
    if id > opposite(id) { continue }
    strip = Strip { arc: link.arc, start: turn_reach, end: link.arc.length - turn_reach }
    match upkeep[id] {
      :open => open.push(strip)
      :closing => closing.push(strip)
      :gone => {}
    }
  }

  Guideways { open: gpu.Buffer.of(open), closing: gpu.Buffer.of(closing) }
}

// The first half of each turn off a link, or a stub if it's a dead end. The other half of a turn
// is drawn by the link that comes the other way.
fn far_end(web: Web, id: Size) -> List<Strip> {
  arc = web.links[id].arc
  exits = web.junctions[web.links[id].to].exits.filter(
    exit => web.links[exit].is_open() and web.turn_angle(id, exit) < hairpin
  )
  if exits.is_empty() {
    return [Strip { arc, start: arc.length - turn_reach, end: arc.length + half_width }]
  }

  exits.map(exit => Strip { arc, onto: web.links[exit].arc, start: -turn_reach, end: 0 })
}

// `share` goes from 0 to 1 along the strip.
fn Strip.point(self, share: F32, aside: F32) -> Vec2 {
  cell = mix(@start, @end, share)
  if @onto is some(onto) { turn_point(@arc, onto, cell, aside) } else { @arc.point(cell, aside) }
}

pub fn Guideways.draw(self, edit pass: RenderPass, lens: Lens) {
  draw_strips(
    edit pass,
    @closing,
    lens,
    aside => rust.with_alpha(lens.line(aside - half_width, 0.5)),
  )

  // Every curb is drawn before any deck, so that only those on the outside of a junction show.
  curb = half_width + max(0.25, lens.pixel * 0.45)
  draw_strips(edit pass, @open, lens, aside => rail.with_alpha(lens.cover(aside - curb)))
  draw_strips(edit pass, @open, lens, aside => deck.with_alpha(lens.cover(aside - half_width)))
  if lens.pixel < 0.4 {
    draw_strips(edit pass, @open, lens, aside => rails(aside, lens))
  }
}

// `color` is given how far a pixel is from the center line.
fn draw_strips(
  edit pass: RenderPass,
  strips: gpu.Buffer<Strip>,
  lens: Lens,
  color: pure fn(F32) -> Rgba,
) {
  pass.draw(
    :triangle_strip,
    2 * (slices + 1),
    strips.size,
    :alpha,
    (corner, id) => {
      strip = strips.items()[id]
      if not lens.shows(strip.arc.middle, strip.arc.length / 2 + 2 * turn_reach) { return none }
      aside = (F32(corner % 2) * 2 - 1) * (half_width + 0.3 + lens.pixel)
      (lens.camera.project(strip.point(F32(corner / 2) / slices, aside)), aside)
    },
    (_, aside, _) => color(aside.abs()),
  )
}

fn rails(aside: F32, lens: Lens) -> Rgba {
  from_rail = (fract((aside - lane_offset(0)) / lane_width + 0.5) - 0.5) * lane_width
  rail.with_alpha(lens.line(from_rail, 0.12) * smoothstep(0.4, 0.15, lens.pixel) * 0.6)
}
