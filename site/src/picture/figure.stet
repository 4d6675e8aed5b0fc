// What one pod looks like. Each `offset` is a pixel's, in cells ahead of the pod and to its right.
import shading { Rgb, Rgba, Vec2, clamp, exp, mix, rgb, saturate, smoothstep, vec2, white }
import ./lens { Lens }
import ./motion { Pose }

// A pod's glow fades out at this many times its size.
const glow_reach: F32 = 7

const ember = rgb(1, 0.55, 0.18)

// `spark` is how brightly the pod burns as it pushes the air aside, which only a leader does.
pub data Figure {
  at: Vec2,
  heading: Vec2,
  color: Rgb,
  radius: F32,
  halo: F32,
  spark: F32,
  presence: F32,
}

// `twinkle` goes from 0 to 1.
pub fn Figure.new(pose: Pose, color: Rgb, twinkle: F32, lens: Lens) -> Figure {
  // From far away a pod is drawn larger than life, and the more so in a long train.
  bulk = smoothstep(1, 14, pose.stance.train_size)
  glint = twinkle.powi(8)
  radius = max(0.44, lens.dot.pow(0.6) * mix(0.55 + glint * 0.25, 1.4, bulk))

  // Lone pods would blur into a solid line from there, so they fade between glints.
  fading = smoothstep(0.4, 2.5, lens.dot) * (1 - bulk) * (1 - glint.powi(4))
  Figure {
    at: pose.at,
    heading: pose.heading,
    color: (color * mix(0.6, 1, pose.speed)).mix(white, pose.flash * 0.12),
    radius: radius * mix(0.4, 1, pose.presence),
    halo: clamp(1 / radius, 0.5, 1.6) * mix(0.025, 0.07, bulk) * (1 + pose.flash),
    spark: pose.stance.lead * pose.speed * mix(0.3, 1.5, glint) * min(1 / lens.dot, 1),
    presence: pose.presence * (1 - fading * 0.96),
  }
}

pub fn Figure.body_size(self) -> F32 { max(@radius, 0.6) }

pub fn Figure.glow_size(self) -> F32 { @body_size() * glow_reach }

pub fn Figure.glow(self, offset: Vec2) -> Rgba {
  at = offset / @body_size()
  spread = 0.55 + max(-at.x, 0) * 0.04
  wake = exp(-(at.y / spread).powi(2)) * smoothstep(2.2, 0.6, at.x) * exp(min(at.x, 0) * 0.4)
  burning = ember.mix(@color, 0.45) * (@spark * (wake * 0.7 + exp(-at.length()) * 0.3))
  light = @color * (@halo * exp(-at.length() * 0.5)) + burning
  (light * (smoothstep(glow_reach, 2, at.length()) * @presence)).with_alpha(0)
}

pub fn Figure.body(self, offset: Vec2, lens: Lens) -> Rgba {
  half = vec2(max(0.47, (lens.pixel + @radius) / 2), @radius)
  rounding = min(half.x, half.y) * 0.7
  distance = (offset.abs() - half + rounding).max(Vec2.zero()).length() - rounding
  shade = mix(1, roof_shade(offset), smoothstep(0.25, 0.12, lens.dot))
  (@color.mix(white, @spark * 0.25) * shade).with_alpha(lens.cover(distance) * @presence)
}

// From close by, a pod has a rounded roof and a dark windshield.
fn roof_shade(offset: Vec2) -> F32 {
  crescent = smoothstep(0.11, 0.04, ((offset + vec2(0.25, 0)).length() - 0.47).abs())
  windshield = crescent * smoothstep(0.33, 0.24, offset.y.abs()) * smoothstep(-0.1, 0, offset.x)
  saturate(1.1 - offset.y * offset.y * 3.2) * (1 - windshield * 0.85)
}
