// The page's camera, which a gesture moves at once and anything else moves smoothly.
import shading { Vec2, exp, vec2 }
import extra/gestures { Motion }
import ./camera as cameras { Camera }

pub var camera = Camera {}
pub var goal = Camera {}

pub fn move(gesture: Motion) {
  @camera.follow(gesture)
  @goal = @camera
}

pub fn look_at(center: Vec2) { @goal.center = center }

// Moves with something that's being looked at, so that the camera doesn't trail behind it.
pub fn track(from: Vec2, to: Vec2) {
  @camera.center += to - from
  look_at(to)
}

pub fn zoom_to(zoom: F32) { @goal.zoom = zoom }

// A factor of 0 shows the whole map.
pub fn zoom_by(factor: F64) {
  @goal.zoom = @goal.zoom_times(factor)
  if factor == 0 { look_at(Vec2.zero()) }
}

pub fn resize(width: Int, height: Int) {
  window = vec2(F32(max(width, 1)), F32(max(height, 1)))
  @camera.resize(window)
  @goal.resize(window)
}

pub fn glide(seconds: F64) {
  @camera.approach(@goal.center, @goal.zoom, 1 - exp(F32(seconds) * -4))
}
