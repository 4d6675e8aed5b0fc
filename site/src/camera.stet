// What the viewer is looking at.
import shading { Camera2d, Vec2, vec2 }
import ./picture/lens { Lens }

// `window` is in CSS pixels, and `zoom` is how many of those a cell covers.
pub data Camera { center: Vec2 = Vec2.zero(), zoom: F32 = 1.5, window: Vec2 = vec2(1, 1) }

// `canvas_width` is in the canvas's own pixels.
pub fn Camera.lens(self, canvas_width: Int) -> Lens {
  size = @window / @zoom
  Lens {
    camera: Camera2d { top_left: @center - size / 2, size },
    pixel: size.x / F32(canvas_width),
    dot: 1 / @zoom,
  }
}
