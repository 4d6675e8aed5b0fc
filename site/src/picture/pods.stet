// The pods. The GPU is told of each one once for each link, and works out the rest itself.
import gpu
import graphics { Blend, RenderPass }
import shading { Rgb, Rgba, Vec2, black, exp, mix, rgb, saturate, smoothstep, vec2, white }
import ../rules/traffic { fleet_size }
import ../world { World }
import ./lens { Lens }
import ./motion { Instant, Motion, Pose }

// The air that a leading pod pushes aside is drawn as a spark of this color.
const ember = rgb(1, 0.62, 0.25)

// A pod's glow fades out at this many times its radius.
const glow_reach: F32 = 7

data Sprite { motion: Motion, color: Rgb }

data Figure { pose: Pose, color: Rgb }

// Each Buffer has an item for each pod. A pod has a figure only while it's in the picture.
// `changed` has the pods whose sprites are out of date.
pub type Pods { sprites: gpu.Buffer<Sprite?>, figures: gpu.Buffer<Figure?>, changed: List<Size> }

pub fn Pods.of(world: World) -> Pods {
  Pods {
    sprites: gpu.Buffer.filled(fleet_size, none),
    figures: gpu.Buffer.filled(fleet_size, none),
    changed: List.filled_by(world.fleet.rides.size, id => id),
  }
}

pub fn Pods.notice(edit self, ids: [Size]) { @changed.extend(ids) }

// A loop on the GPU writes only its own item, so each pod looks up whether there's news of it.
fn Pods.send_changes(edit self, world: World, colors: [Rgb]) {
  var news = List<Sprite>(), places = List.filled(fleet_size, i32(-1))
  for id in @changed.take() {
    ride = world.fleet.rides[id] else continue
    places[id] = i32(news.size)
    news.push(Sprite {
      motion: Motion.of(ride, world.web),
      color: colors[ride.leg.pod.destination],
    })
  }

  if news.is_empty() { return }
  (sent, sent_places) = (gpu.Buffer.of(news), gpu.Buffer.of(places))
  @sprites.each((id, edit sprite) => {
    place = sent_places.items()[id]
    if place >= 0 { sprite = sent.items()[place] }
  })
}

// `colors` has each junction's color.
pub fn Pods.move(edit self, world: World, colors: [Rgb], now: Instant, lens: Lens) {
  if not @changed.is_empty() { @send_changes(world, colors) }
  @figures.each((id, edit figure) => {
    figure = none
    sprite = @sprites.items()[id] else return
    pose = sprite.motion.pose(now)
    if pose.presence > 0 and lens.shows(pose.at, 12) {
      figure = Figure { pose, color: sprite.color }
    }
  })
}

pub fn Pods.draw(self, edit pass: RenderPass, lens: Lens) {
  @draw_figures(edit pass, lens, :screen, glow_reach, (figure, offset) => figure.glow(offset, lens))
  @draw_figures(edit pass, lens, :alpha, 1, (figure, offset) => figure.body(offset, lens))
}

// Draws a square around each pod, `reach` times its radius. `color` is given a pixel's offset from
// the pod, in cells ahead and to the right.
fn Pods.draw_figures(
  self,
  edit pass: RenderPass,
  lens: Lens,
  blend: Blend,
  reach: F32,
  color: pure fn(Figure, Vec2) -> Rgba,
) {
  pass.draw(
    :triangles,
    6 * fleet_size,
    1,
    blend,
    (vertex, _) => {
      (id, corner) = (u32(vertex) / 6, u32(vertex) % 3 + u32(vertex) / 3 % 2)
      pose = (try @figures.items()[id]).pose
      offset = (vec2(F32(corner % 2), F32(corner / 2)) * 2 - 1)
        * (max(radius(pose, lens), 0.6) * reach + lens.pixel)
      (lens.camera.project(pose.at + offset.rotate(pose.heading)), (id, offset))
    },
    (_, (id, offset), _) => color(try @figures.items()[id], offset),
  )
}

// From far away a pod is drawn larger than life, and the more so in a long train.
fn radius(pose: Pose, lens: Lens) -> F32 {
  bulk = smoothstep(1, 14, pose.stance.train_size)
  max(0.42, (lens.dot * 0.9).pow(0.6) * mix(0.8, 1.45, bulk)) * mix(0.4, 1, pose.presence)
}

fn Figure.glow(self, offset: Vec2, lens: Lens) -> Rgba {
  at = offset / max(radius(@pose, lens), 0.6)
  halo = exp(-at.length() * 0.5) * min(1 / radius(@pose, lens), 1.6) * (0.06 + @pose.flash * 0.06)
  spread = 0.5 + max(-at.x, 0) * 0.05
  wake = exp(-(at.y / spread).powi(2)) * smoothstep(2.2, 0.6, at.x) * exp(min(at.x, 0) * 0.5)
  spark = (wake * 0.5 + exp(-at.length()) * 0.2) * @pose.stance.lead * @pose.speed
  (
    (@color * halo + ember * spark) * (smoothstep(glow_reach, 2, at.length()) * @pose.presence)
  ).with_alpha(0)
}

fn Figure.body(self, offset: Vec2, lens: Lens) -> Rgba {
  half_width = radius(@pose, lens)
  half = vec2(max(0.47, lens.pixel * 0.5 + half_width * 0.5), half_width)
  rounding = min(half.x, half.y) * 0.7
  distance = (offset.abs() - half + rounding).max(Vec2.zero()).length() - rounding

  // A pod dims while it waits. From close by it has a rounded roof and a dark windshield.
  lit = (@color * mix(0.6, 1, @pose.speed)).mix(
    white,
    @pose.flash * 0.12 + @pose.stance.lead * @pose.speed * 0.35,
  )
  windshield = lens.cover(
    max(
      ((offset + vec2(0.25, 0)).length() - 0.47).abs() - 0.07,
      max(offset.y.abs() - 0.27, -offset.x),
    )
  )
  shade = saturate(1.1 - (offset.y / half_width).powi(2) * 0.7) * (1 - windshield * 0.85)
  (lit * mix(1, shade, smoothstep(0.3, 0.12, lens.pixel))).with_alpha(
    lens.cover(distance) * @pose.presence
  )
}
