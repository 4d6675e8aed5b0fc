// What one pod looks like. Each `offset` is a pixel's, in cells ahead of the pod and to its right.
import shading { Rgb, Rgba, Vec2, black, clamp, exp, mix, rgb, saturate, smoothstep, vec2, white }
import ./lens { Lens }
import ./motion { Pose }
import ./path { lane_width }

// A pod's glow fades out at this many times its size.
const glow_reach: F32 = 7

// Flyovers show once a CSS pixel is less than this many cells wide.
pub const flyover_dot: F32 = 0.4

// A GPU can tell only so many depths apart, so levels start again from the bottom after this many.
const level_count: u32 = 1 << 20
const level_height: F32 = 0.5 / F32(level_count)

const ember = rgb(1, 0.55, 0.18)

// `spark` is how brightly the pod burns as it pushes the air aside, which only a leader does.
// `depth` is less for a pod on a higher level, and the ground's is 1.
pub data Figure {
  at: Vec2,
  heading: Vec2,
  color: Rgb,
  radius: F32,
  halo: F32,
  spark: F32,
  presence: F32,
  depth: F32,
}

// `twinkle` goes from 0 to 1.
pub fn Figure.new(pose: Pose, color: Rgb, twinkle: F32, lens: Lens) -> Figure {
  // From far away a pod is drawn larger than life, and the more so in a long train.
  bulk = smoothstep(1, 14, pose.stance.train_size)
  glint = twinkle.powi(8)
  radius = max(0.44, lens.dot.pow(0.6) * mix(0.55 + glint * 0.25, 1.4, bulk))

  // Lone pods would blur into a solid line from there, so they fade between glints.
  fading = smoothstep(0.4, 2.5, lens.dot) * (1 - bulk) * (1 - glint.powi(4))
  Figure {
    at: pose.at,
    heading: pose.heading,
    color: (color * mix(0.6, 1, pose.speed)).mix(white, pose.flash * 0.12),
    radius: radius * mix(0.4, 1, pose.presence),
    halo: clamp(1 / radius, 0.5, 1.6) * mix(0.025, 0.07, bulk) * (1 + pose.flash),
    spark: pose.stance.lead * pose.speed * mix(0.3, 1.5, glint) * min(1 / lens.dot, 1),
    presence: pose.presence * (1 - fading * 0.96),
    depth: 1 - F32(pose.level % level_count + 1) * level_height,
  }
}

pub fn Figure.body_size(self) -> F32 { max(@radius, 0.6) }

pub fn Figure.glow_size(self) -> F32 { @body_size() * glow_reach }

pub fn Figure.glow(self, offset: Vec2) -> Rgba {
  at = offset / @body_size()
  spread = 0.55 + max(-at.x, 0) * 0.04
  wake = exp(-(at.y / spread).powi(2)) * smoothstep(2.2, 0.6, at.x) * exp(min(at.x, 0) * 0.4)
  burning = ember.mix(@color, 0.45) * (@spark * (wake * 0.7 + exp(-at.length()) * 0.3))
  light = @color * (@halo * exp(-at.length() * 0.5)) + burning
  (light * (smoothstep(glow_reach, 2, at.length()) * @presence)).with_alpha(0)
}

// How far a pixel is outside the pod's body.
fn Figure.distance(self, offset: Vec2, lens: Lens) -> F32 {
  half = vec2(max(0.47, (lens.pixel + @radius) / 2), @radius)
  rounding = min(half.x, half.y) * 0.7
  (offset.abs() - half + rounding).max(Vec2.zero()).length() - rounding
}

pub fn Figure.body(self, offset: Vec2, lens: Lens) -> Rgba {
  distance = @distance(offset, lens)
  shade = mix(1, roof_shade(offset), smoothstep(0.25, 0.12, lens.dot))
  (@color.mix(white, @spark * 0.25) * shade).with_alpha(lens.cover(distance) * @presence)
}

// A shadow stops short of a pod in the next lane.
fn Figure.shadow_reach(self) -> F32 { max(lane_width - 2 * @radius, 0.1) }

pub fn Figure.shadow_size(self) -> F32 { @body_size() + @shadow_reach() }

// The pod's shadow on whatever is drawn at the depth `beneath`. It falls only on lower pods.
pub fn Figure.shadow(self, offset: Vec2, lens: Lens, beneath: F32) -> Rgba? {
  if beneath < @depth + level_height / 2 or beneath == 1 { return none }
  darkness = smoothstep(@shadow_reach(), 0, @distance(offset, lens))
  black.with_alpha(darkness * 0.85 * @presence * smoothstep(flyover_dot, 0.25, lens.dot))
}

// From close by, a pod has a rounded roof and a dark windshield.
fn roof_shade(offset: Vec2) -> F32 {
  crescent = smoothstep(0.11, 0.04, ((offset + vec2(0.25, 0)).length() - 0.47).abs())
  windshield = crescent * smoothstep(0.33, 0.24, offset.y.abs()) * smoothstep(-0.1, 0, offset.x)
  saturate(1.1 - offset.y * offset.y * 3.2) * (1 - windshield * 0.85)
}
