// What the viewer is looking at.
import shading { Camera2d, Vec2, clamp, vec2 }
import extra/gestures { Motion }
import ./map/layouts { half_size }
import ./picture/lens { Lens }

pub const closest_zoom: F32 = 24

// A drawing that's fitted to the window is shown no closer than this, and with this many CSS pixels
// round it.
const closest_fit: F32 = 1.5
const fit_margin: F32 = 16

pub data Area { low: Vec2, high: Vec2 }

fn Area.size(self) -> Vec2 { @high - @low }

fn Area.middle(self) -> Vec2 { @low.mix(@high, 0.5) }

fn Area.overlaps(self, other: Area) -> Bool {
  shared = Area { low: @low.max(other.low), high: @high.min(other.high) }.size()
  shared.x > 0 and shared.y > 0
}

// `window` is in CSS pixels, and `zoom` is how many of those a cell covers.
pub data Camera { center: Vec2 = Vec2.zero(), zoom: F32 = 1.5, window: Vec2 = vec2(1, 1) }

// The zoom that shows the whole map.
pub fn Camera.farthest_zoom(self) -> F32 {
  min(@window.x / half_size.x, @window.y / half_size.y) / 2
}

pub fn Camera.resize(edit self, window: Vec2) {
  if window == @window { return }
  @window = window
  @zoom = max(@zoom, @farthest_zoom())
}

// The place in the world that's drawn at a spot in the window.
pub fn Camera.place_under(self, x: F64, y: F64) -> Vec2 {
  @center + (vec2(F32(x), F32(y)) - @window / 2) / @zoom
}

// Pans and zooms so that what was under the gesture stays under it, without leaving the map.
pub fn Camera.follow(edit self, gesture: Motion) {
  held = @place_under(gesture.x - gesture.dx, gesture.y - gesture.dy)
  (wanted, reach) = (@zoom * F32(gesture.scale), half_size.max(@center.abs()))
  @zoom = @zoom_times(gesture.scale)
  shift = held - @place_under(gesture.x, gesture.y)

  // Zooming out beyond the limit brings the map to the middle, where all of it shows.
  @center = (@center * min(wanted / @zoom, 1) + shift).max(reach * -1).min(reach)
}

// A fitted view may be further out than `farthest_zoom`, to keep clear of the controls.
pub fn Camera.zoom_times(self, factor: F64) -> F32 {
  clamp(@zoom * F32(factor), min(@farthest_zoom(), @zoom), closest_zoom)
}

// Shows an area of the world as large as it can be while it's clear of the controls, which are
// areas of the window.
pub fn Camera.fit(edit self, drawing: Area, controls: [Area]) {
  space = clear_spaces(@window, controls).max_by(it => {
    (zoom_to_fit(drawing, it).ordered_bits(), (it.size().x * it.size().y).to_int_clamped())
  }) else Area { low: Vec2.zero(), high: @window }

  @zoom = zoom_to_fit(drawing, space)
  @show_at(drawing.middle(), space.middle())
}

// Where in the window to keep something that reaches this many CSS pixels from its middle. That's
// the window's own middle if it's clear of the controls, and otherwise where there's most room.
pub fn Camera.clear_spot(self, reach: F32, controls: [Area]) -> Vec2 {
  middle = @window / 2
  needed = Area { low: middle - (reach + fit_margin), high: middle + (reach + fit_margin) }
  if not controls.any(it => it.overlaps(needed)) { return middle }
  roomiest = clear_spaces(@window, controls).max_by(it => {
    (min(it.size().x, it.size().y).ordered_bits(), max(it.size().x, it.size().y).ordered_bits())
  })

  roomiest?.middle() else middle
}

// Pans so that a place in the world is drawn at a spot in the window.
pub fn Camera.show_at(edit self, place: Vec2, spot: Vec2) {
  @center = place + (@window / 2 - spot) / @zoom
}

fn zoom_to_fit(drawing: Area, space: Area) -> F32 {
  room = space.size() / drawing.size()
  min(min(room.x, room.y), closest_fit)
}

// Each side of a space lies along the window's edge or a control's.
fn clear_spaces(window: Vec2, controls: [Area]) -> List<Area> {
  lows = corners([Vec2.zero()] + controls.map(it => it.high)).map(it => it + fit_margin)
  highs = corners([window] + controls.map(it => it.low)).map(it => it - fit_margin)
  lows
    .flat_map(low => highs.map(high => Area { low, high: high.min(window - fit_margin) }))
    .filter(space => {
      space.size().x > 0 and space.size().y > 0 and not controls.any(it => it.overlaps(space))
    })
}

// Each place that's level with one of these, and straight above or below another.
fn corners(places: [Vec2]) -> List<Vec2> {
  places.flat_map(one => places.map(other => vec2(one.x, other.y)))
}

// Goes a share of the way to another view.
pub fn Camera.approach(edit self, center: Vec2, zoom: F32, share: F32) {
  @center = @center.mix(center, share)
  @zoom *= (zoom / @zoom).pow(share)
}

// `canvas_width` is in the canvas's own pixels.
pub fn Camera.lens(self, canvas_width: Int) -> Lens {
  size = @window / @zoom
  Lens {
    camera: Camera2d { top_left: @center - size / 2, size },
    pixel: size.x / F32(canvas_width),
    dot: 1 / @zoom,
  }
}
