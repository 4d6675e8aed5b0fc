// What the pointer and the fingers do on the canvas.
import shading { rgb }
import extra/gestures
import ./grip as grips { Grip, Request, eraser_reach }
import ./picture/marks { Mark }
import ./ride_along
import ./settings
import ./viewpoint

pub const pencil_color = rgb(0.5, 0.8, 1)
const eraser_color = rgb(1, 0.2, 0.2)

var grip = Grip()

pub fn take_requests() -> List<Request> { @grip.requests.take() }

pub fn press(event: PointerEvent) {
  @grip.press(event, settings.tool, viewpoint.camera)
  if @grip.stroke?.tool is some(:draw | :erase) { ride_along.get_off() }
}

pub fn move(event: PointerEvent) {
  gesture = @grip.move(event, viewpoint.camera) else return
  if gesture.pointer_count == 1 { ride_along.get_off() }
  viewpoint.move(gesture)
}

pub fn lift(event: PointerEvent) { @grip.lift(event, viewpoint.camera) }

pub fn cancel(event: PointerEvent) { @grip.cancel(event) }

pub fn turn_wheel(event: PointerEvent) {
  event.prevent_default()
  viewpoint.move(gestures.wheel(event, always_zooms: true))
}

// The pencil's line, or the eraser's ring.
pub fn overlay() -> List<Mark> {
  stroke = @grip.stroke else return []
  match stroke.tool {
    :draw => marks.line(stroke.points, pencil_color)
    :erase => [marks.ring(stroke.tip(), eraser_reach(viewpoint.camera), eraser_color)]
    :look | :crowd => []
  }
}

// The arrows pan, and + and - zoom, while the canvas has the focus.
pub fn press_key(event: KeyEvent) {
  window = viewpoint.camera.window.to_f64()
  gesture = gestures.key(event, window.x, window.y) else return
  event.prevent_default()
  viewpoint.move(gesture)
}
