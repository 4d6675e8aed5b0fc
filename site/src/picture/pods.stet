// The pods. The GPU is told of each one once for each link, and works out the rest itself.
import gpu
import graphics { Blend, Depth, Fragment, RenderPass }
import shading { Rgb, Rgba, Vec2, Vec4, sin, vec2, white }
import ../rules/traffic { fleet_size }
import ../world { World }
import ./figure { Figure, flyover_dot }
import ./lens { Lens }
import ./motion { Instant, Motion, Pose }
import ../fleet { Ride }

data Sprite { motion: Motion, color: Rgb }

fn Sprite.of(ride: Ride, world: World, colors: [Rgb]) -> Sprite {
  destination = ride.leg.pod.destination
  color = if world.demand.crowd == destination { white } else { colors[destination] }
  Sprite { motion: Motion.of(ride, world.web), color }
}

// Each Buffer has an item for each pod. A pod has a figure only while it's in the picture.
// `changed` has the pods whose sprites are out of date.
pub type Pods { sprites: gpu.Buffer<Sprite?>, figures: gpu.Buffer<Figure?>, changed: List<Size> }

pub fn Pods.of(world: World) -> Pods {
  Pods {
    sprites: gpu.Buffer.filled(fleet_size, none),
    figures: gpu.Buffer.filled(fleet_size, none),
    changed: List.filled_by(world.fleet.rides.size, id => id),
  }
}

pub fn Pods.notice(edit self, ids: [Size]) { @changed.extend(ids) }

// A loop on the GPU writes only its own item, so each pod looks up whether there's news of it.
fn Pods.send_changes(edit self, world: World, colors: [Rgb]) {
  var news = List<Sprite?>(), places = List.filled(fleet_size, i32(-1))
  for id in @changed.take() {
    places[id] = i32(news.size)
    news.push(world.fleet.rides[id].map(ride => Sprite.of(ride, world, colors)))
  }

  (sent, sent_places) = (gpu.Buffer.of(news), gpu.Buffer.of(places))
  @sprites.each((id, edit sprite) => {
    place = sent_places.items()[id]
    if place >= 0 { sprite = sent.items()[place] }
  })
}

// `colors` has each junction's color.
pub fn Pods.move(edit self, world: World, colors: [Rgb], now: Instant, lens: Lens) {
  if not @changed.is_empty() { @send_changes(world, colors) }
  @figures.each((id, edit figure) => {
    figure = none
    sprite = @sprites.items()[id] else return
    pose = sprite.motion.pose(now)
    if pose.presence == 0 or not lens.shows(pose.at, 12) { return }
    twinkle = 0.5 + 0.5 * sin(F32(u32(id) % 97) + pose.at.dot(vec2(0.17, 0.13)))
    figure = Figure(pose, sprite.color, twinkle, lens)
  })
}

pub fn Pods.draw(self, edit pass: RenderPass, lens: Lens) {
  @draw_figures(
    edit pass,
    lens,
    :screen,
    :ignore,
    it => it.glow_size(),
    (it, offset, _) => it.glow(offset),
  )
  if lens.dot < flyover_dot {
    @draw_flyovers(edit pass, lens)
  } else {
    @draw_figures(
      edit pass,
      lens,
      :alpha,
      :ignore,
      it => it.body_size(),
      (it, offset, _) => it.body(offset, lens),
    )
  }
}

// A pod hides those below it only where it's solid, so its faint parts are drawn afterward.
fn Pods.draw_flyovers(self, edit pass: RenderPass, lens: Lens) {
  for (depth, is_solid) in [(Depth.test_and_write, true), (Depth.test_only, false)] {
    @draw_figures(
      edit pass,
      lens,
      :alpha,
      depth,
      it => it.body_size(),
      (it, offset, _) => {
        color = it.body(offset, lens)
        if (color.a >= 0.5) == is_solid { color } else { none }
      },
    )
  }

  depths = pass.copy_depths()
  @draw_figures(
    edit pass,
    lens,
    :alpha,
    :ignore,
    it => it.shadow_size(),
    (it, offset, pixel) => {
      it.shadow(offset, lens, depths.load(pixel.column(), pixel.row()).r)
    },
  )
}

// Draws a square around each pod. They're all one instance, since a GPU that's run in software is
// many times slower with an instance for each.
fn Pods.draw_figures(
  self,
  edit pass: RenderPass,
  lens: Lens,
  blend: Blend,
  depth: Depth,
  size: pure fn(Figure) -> F32,
  color: pure fn(Figure, Vec2, Fragment) -> Rgba?,
) {
  pass.draw(
    :triangles,
    6 * fleet_size,
    1,
    blend,
    (vertex, _) => {
      (id, corner) = (u32(vertex) / 6, u32(vertex) % 3 + u32(vertex) / 3 % 2)
      figure = try @figures.items()[id]
      offset = (vec2(F32(corner % 2), F32(corner / 2)) * 2 - 1) * (size(figure) + lens.pixel)
      position = lens.camera.project(figure.at + offset.rotate(figure.heading))
      (Vec4 { ..position, z: figure.depth }, (id, offset))
    },
    (pixel, (id, offset), _) => color(try @figures.items()[id], offset, pixel),
    depth: depth,
  )
}
