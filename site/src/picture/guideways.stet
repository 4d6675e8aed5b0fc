// The guideways, and the curves that join them.
import gpu
import graphics { RenderPass }
import shading { Rgb, Rgba, Vec2, fract, mix, rgb, smoothstep, transparent }
import ../map/arc { Arc }
import ../map/web { Web, opposite }
import ../world { Upkeep }
import ./figure { flyover_dot }
import ./lanes_used { LanesUsed }
import ./lens { Lens }
import ./path { lane_offset, lane_width, turn_point, turn_reach }

pub const deck = rgb(0.005, 0.008, 0.019)
const rail = rgb(0.04, 0.06, 0.12)
const rust = rgb(0.14, 0.02, 0.03)

// The ordinary deck shows four lanes each way. From close up, a shoulder carries any further ones.
pub const half_width = lane_offset(3.6)
const slices = 40

// A turn of more radians than this is too tight to be drawn as a curve of its own.
const hairpin: F32 = 2.2

// A strip of deck. A turn leads from `arc` to `onto`, and any other strip lies along `arc`.
data Strip {
  arc: Arc,
  onto: Arc? = none,
  start: F32,
  end: F32,
  right_before: F32 = half_width,
  right_after: F32 = half_width,
}

pub type Guideways { open: gpu.Buffer<Strip>, closing: gpu.Buffer<Strip> }

pub fn Guideways.of(web: Web, upkeep: [Upkeep]) -> Guideways {
  var open = List<Strip>(), closing = List<Strip>()
  for id, link in web.links {
    if link.is_open() { open.append(far_end(web, id)) }
    if id > opposite(id) { continue }
    strip = Strip { arc: link.arc, start: turn_reach, end: link.arc.length - turn_reach }
    match upkeep[id] {
      :open => open.push(strip)
      :closing => closing.push(strip)
      :gone => {}
    }
  }

  Guideways { open: gpu.Buffer.of(open), closing: gpu.Buffer.of(closing) }
}

// The first half of each turn off a link, or a stub if it's a dead end. The other half of a turn
// is drawn by the link that comes the other way.
fn far_end(web: Web, id: Size) -> List<Strip> {
  arc = web.links[id].arc
  exits = web.junctions[web.links[id].to].exits.filter(
    exit => web.links[exit].is_open() and web.turn_angle(id, exit) < hairpin
  )
  if exits.is_empty() {
    return [Strip { arc, start: arc.length - turn_reach, end: arc.length + half_width }]
  }

  exits.map(exit => Strip { arc, onto: web.links[exit].arc, start: -turn_reach, end: 0 })
}

// `share` goes from 0 to 1 along the strip.
fn Strip.point(self, share: F32, aside: F32) -> Vec2 {
  cell = mix(@start, @end, share)
  if @onto is some(onto) { turn_point(@arc, onto, cell, aside) } else { @arc.point(cell, aside) }
}

// How far the deck reaches to the right. On a turn it widens before the junction and narrows after
// it, so it's wide enough however soon a pod changes lanes.
fn Strip.right_at(self, share: F32) -> F32 {
  progress = if @right_after > @right_before { share * 2 } else { share * 2 - 1 }
  mix(@right_before, @right_after, smoothstep(0, 1, progress))
}

// The strips that cover every lane in use, for the links that a lens shows. They follow the pods'
// own paths, so they also cover corners and hairpins that the ordinary deck cuts off.
fn shoulders(used: LanesUsed, web: Web, lens: Lens, is_open: Bool) -> List<Strip> {
  var strips = List<Strip>()
  for link, count in used.counts {
    arc = web.links[link].arc
    if count == 0 or web.links[link].is_open() != is_open { continue }
    right = deck_for(count)
    strips.push(Strip { arc, start: 0, end: arc.length, right_before: right, right_after: right })
  }

  for (from, onto) in used.turns {
    if (web.links[from].is_open() and web.links[onto].is_open()) != is_open { continue }
    strips.push(Strip {
      arc: web.links[from].arc,
      onto: web.links[onto].arc,
      start: -turn_reach,
      end: turn_reach,
      right_before: deck_for(used.counts[from]),
      right_after: deck_for(used.counts[onto]),
    })
  }

  strips.filter(strip => strip.is_shown(lens))
}

fn deck_for(lanes: Size) -> F32 { max(lane_offset(F32(lanes) - 0.4), half_width) }

fn Strip.is_shown(self, lens: Lens) -> Bool {
  lens.shows(@arc.middle, @arc.length / 2 + 2 * turn_reach + max(@right_before, @right_after))
}

pub fn Guideways.draw(self, edit pass: RenderPass, lens: Lens, used: LanesUsed, web: Web) {
  // The shoulders fade in as the view comes close enough for flyovers.
  nearness = smoothstep(flyover_dot * 1.25, flyover_dot, lens.dot)
  wide = gpu.Buffer.of(if nearness > 0 { shoulders(used, web, lens, true) } else { [] })
  emptying = gpu.Buffer.of(if nearness > 0 { shoulders(used, web, lens, false) } else { [] })

  draw_layer(edit pass, emptying, lens, deck, 0, nearness)
  draw_strips(edit pass, @closing, lens, (_, outside) => rust.with_alpha(lens.line(outside, 0.5)))

  // Every curb is drawn before any deck, so that only those on the outside of a junction show.
  curb = max(0.25, lens.pixel * 0.45)
  for (color, margin) in [(rail, curb), (deck, F32(0))] {
    draw_layer(edit pass, wide, lens, color, margin, nearness)
    draw_layer(edit pass, @open, lens, color, margin, 1)
  }

  if lens.pixel < 0.4 {
    draw_strips(edit pass, @open, lens, (aside, _) => rails(aside.abs(), lens))
    draw_strips(edit pass, wide, lens, (aside, _) => {
      if aside > half_width { rails(aside, lens) } else { transparent }
    })
  }
}

// Fills the strips with one color, to `margin` beyond their edges.
fn draw_layer(
  edit pass: RenderPass,
  strips: gpu.Buffer<Strip>,
  lens: Lens,
  color: Rgb,
  margin: F32,
  opacity: F32,
) {
  draw_strips(
    edit pass,
    strips,
    lens,
    (_, outside) => color.with_alpha(lens.cover(outside - margin) * opacity),
  )
}

// `color` is given how far a pixel is to the right of the center line, and outside the deck's edge.
fn draw_strips(
  edit pass: RenderPass,
  strips: gpu.Buffer<Strip>,
  lens: Lens,
  color: pure fn(F32, F32) -> Rgba,
) {
  pass.draw(
    :triangle_strip,
    2 * (slices + 1),
    strips.size,
    :alpha,
    (corner, id) => {
      strip = strips.items()[id]
      if not strip.is_shown(lens) { return none }
      share = F32(corner / 2) / slices
      (right, fringe) = (strip.right_at(share), 0.3 + lens.pixel)
      aside = if corner % 2 == 1 { right + fringe } else { -half_width - fringe }
      (lens.camera.project(strip.point(share, aside)), (aside, right))
    },
    (_, (aside, right), _) => color(aside, max(aside - right, -aside - half_width)),
  )
}

fn rails(aside: F32, lens: Lens) -> Rgba {
  from_rail = (fract((aside - lane_offset(0)) / lane_width + 0.5) - 0.5) * lane_width
  rail.with_alpha(lens.line(from_rail, 0.12) * smoothstep(0.4, 0.15, lens.pixel) * 0.6)
}
