// What the pointer and the fingers do on the canvas.
import shading { Vec2, rgb }
import extra/gestures { Pointers }
import ./picture/marks { Mark }
import ./ride_along
import ./settings
import ./viewpoint

pub const pencil_color = rgb(0.5, 0.8, 1)
const eraser_color = rgb(1, 0.2, 0.2)

// This is in CSS pixels.
const eraser_radius: F32 = 16

// Something for the stage to do to the world before its next frame.
pub type Request =
  | pick(place: Vec2)
  | gather(place: Vec2)
  | draw(stroke: List<Vec2>)
  | erase(from: Vec2, to: Vec2, radius: F32)

var pointers = Pointers()
var requests: List<Request> = []

// Where the pencil or the eraser has been since it was put down, in the world.
var stroke: List<Vec2> = []

live eraser_reach = eraser_radius / viewpoint.camera.zoom

pub fn take_requests() -> List<Request> { @requests.take() }

fn place_of(event: PointerEvent) -> Vec2 { viewpoint.camera.place_under(event.x, event.y) }

// Whatever the tool, a second finger or another button moves the camera.
pub fn press(event: PointerEvent) {
  @pointers.press(event)
  @stroke.clear()
  if settings.tool is :draw | :erase and @pointers.count() == 1 and event.button == 0 {
    ride_along.get_off()
    extend_stroke(place_of(event))
  }
}

pub fn move(event: PointerEvent) {
  gesture = @pointers.move(event) else return
  if not @stroke.is_empty() { return extend_stroke(place_of(event)) }
  if gesture.pointer_count == 1 { ride_along.get_off() }
  viewpoint.move(gesture)
}

fn extend_stroke(place: Vec2) {
  if settings.tool is :erase {
    @requests.push(:erase(@stroke.last() else place, place, @eraser_reach))
  }

  @stroke.push(place)
}

pub fn lift(event: PointerEvent) {
  is_tap = @pointers.lift(event)
  if is_tap and settings.tool is :look { @requests.push(:pick(place_of(event))) }
  if is_tap and settings.tool is :crowd { @requests.push(:gather(place_of(event))) }
  finished = @stroke.take()
  if settings.tool is :draw and not finished.is_empty() { @requests.push(:draw(finished)) }
}

pub fn cancel(event: PointerEvent) {
  @pointers.cancel(event)
  @stroke.clear()
}

pub fn turn_wheel(event: PointerEvent) {
  event.prevent_default()
  viewpoint.move(gestures.wheel(event, always_zooms: true))
}

// The pencil's line, or the eraser's ring.
pub fn overlay() -> List<Mark> {
  tip = @stroke.last() else return []
  if settings.tool is :erase { return [marks.ring(tip, @eraser_reach, eraser_color)] }
  marks.line(@stroke, pencil_color)
}

// The arrows pan, and + and - zoom, while the canvas has the focus.
pub fn press_key(event: KeyEvent) {
  window = viewpoint.camera.window.to_f64()
  gesture = gestures.key(event, window.x, window.y) else return
  event.prevent_default()
  viewpoint.move(gesture)
}
