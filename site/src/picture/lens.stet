// The part of the world that a frame shows.
import shading { Camera2d, Vec2, saturate }

// `pixel` is how many cells wide one of the canvas's pixels is, and `dot` is the same for a CSS
// pixel, which may be larger.
pub data Lens { camera: Camera2d, pixel: F32, dot: F32 }

// Whether anything within `radius` of a place may be in the picture.
pub fn Lens.shows(self, place: Vec2, radius: F32) -> Bool {
  beyond = (place - @camera.top_left - @camera.size / 2).abs() - @camera.size / 2
  max(beyond.x, beyond.y) < radius
}

// How much of a pixel a shape covers, given how far outside the shape's edge it is.
pub fn Lens.cover(self, distance: F32) -> F32 { saturate(0.5 - distance / @pixel) }

// The same for a line. One that's thinner than a pixel is drawn fainter, so that it doesn't
// flicker.
pub fn Lens.line(self, distance: F32, width: F32) -> F32 {
  @cover(distance.abs() - max(width, @pixel) / 2) * min(width / @pixel, 1)
}
