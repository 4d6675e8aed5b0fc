// What the pointer and the fingers do on the canvas.
import shading { Vec2 }
import extra/gestures { Pointers }
import ./settings
import ./viewpoint

// This is in CSS pixels.
const eraser_radius: F32 = 16

// Something for the stage to do to the world before its next frame.
pub type Request = draw(stroke: List<Vec2>) | erase(from: Vec2, to: Vec2, radius: F32)

var pointers = Pointers()
var requests: List<Request> = []

// Where the pencil or the eraser has been since it was put down, in the world.
pub var stroke: List<Vec2> = []

pub live eraser_reach = eraser_radius / viewpoint.camera.zoom

pub fn take_requests() -> List<Request> { @requests.take() }

fn place_of(event: PointerEvent) -> Vec2 { viewpoint.camera.place_under(event.x, event.y) }

// Whatever the tool, a second finger or another button moves the camera.
pub fn press(event: PointerEvent) {
  @pointers.press(event)
  @stroke.clear()
  if settings.tool is :draw | :erase and @pointers.count() == 1 and event.button == 0 {
    extend_stroke(place_of(event))
  }
}

pub fn move(event: PointerEvent) {
  gesture = @pointers.move(event) else return
  if @stroke.is_empty() { viewpoint.move(gesture) } else { extend_stroke(place_of(event)) }
}

fn extend_stroke(place: Vec2) {
  if settings.tool is :erase {
    @requests.push(:erase(@stroke.last() else place, place, @eraser_reach))
  }

  @stroke.push(place)
}

pub fn lift(event: PointerEvent) {
  @pointers.lift(event)
  finished = @stroke.take()
  if settings.tool is :draw and not finished.is_empty() { @requests.push(:draw(finished)) }
}

pub fn cancel(event: PointerEvent) {
  @pointers.cancel(event)
  @stroke.clear()
}

pub fn turn_wheel(event: PointerEvent) {
  event.prevent_default()
  viewpoint.move(gestures.wheel(event, always_zooms: true))
}
