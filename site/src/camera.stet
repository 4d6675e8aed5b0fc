// What the viewer is looking at.
import shading { Camera2d, Vec2, clamp, vec2 }
import extra/gestures { Motion }
import ./map/layouts { half_size }
import ./picture/lens { Lens }

pub const closest_zoom: F32 = 24

// `window` is in CSS pixels, and `zoom` is how many of those a cell covers.
pub data Camera { center: Vec2 = Vec2.zero(), zoom: F32 = 1.5, window: Vec2 = vec2(1, 1) }

// The zoom that shows the whole map.
pub fn Camera.farthest_zoom(self) -> F32 {
  min(@window.x / half_size.x, @window.y / half_size.y) / 2
}

pub fn Camera.resize(edit self, window: Vec2) {
  @window = window
  @zoom = max(@zoom, @farthest_zoom())
}

// The place in the world that's drawn at a spot in the window.
pub fn Camera.place_under(self, x: F64, y: F64) -> Vec2 {
  @center + (vec2(F32(x), F32(y)) - @window / 2) / @zoom
}

// Pans and zooms so that what was under the gesture stays under it, without leaving the map.
pub fn Camera.follow(edit self, gesture: Motion) {
  held = @place_under(gesture.x - gesture.dx, gesture.y - gesture.dy)
  @zoom = @zoom_times(gesture.scale)
  @center += held - @place_under(gesture.x, gesture.y)
  @center = @center.max(half_size * -1).min(half_size)
}

pub fn Camera.zoom_times(self, factor: F64) -> F32 {
  clamp(@zoom * F32(factor), @farthest_zoom(), closest_zoom)
}

// Goes a share of the way to another view.
pub fn Camera.approach(edit self, center: Vec2, zoom: F32, share: F32) {
  @center = @center.mix(center, share)
  @zoom *= (zoom / @zoom).pow(share)
}

// `canvas_width` is in the canvas's own pixels.
pub fn Camera.lens(self, canvas_width: Int) -> Lens {
  size = @window / @zoom
  Lens {
    camera: Camera2d { top_left: @center - size / 2, size },
    pixel: size.x / F32(canvas_width),
    dot: 1 / @zoom,
  }
}
