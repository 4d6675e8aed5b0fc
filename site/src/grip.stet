// Turns the presses, moves and lifts of the pointers into things to do to the world.
import shading { Vec2 }
import extra/gestures { Motion, Pointers }
import ./camera as cameras { Camera }
import ./settings { Tool }

// This is in CSS pixels.
const eraser_radius: F32 = 16

// Something for the stage to do to the world before its next frame.
pub type Request =
  | pick(place: Vec2)
  | gather(place: Vec2)
  | draw(stroke: List<Vec2>)
  | erase(from: Vec2, to: Vec2, radius: F32)

// `stroke` is where the pencil or the eraser has been since it was put down, in the world.
pub type Grip {
  pointers: Pointers = Pointers(),
  pub readonly stroke: List<Vec2> = [],
  pub requests: List<Request> = [],
}

pub fn Grip.new() -> Grip { Grip {} }

pub fn eraser_reach(camera: Camera) -> F32 { eraser_radius / camera.zoom }

// Whatever the tool, a second finger or another button moves the camera.
pub fn Grip.press(edit self, event: PointerEvent, tool: Tool, camera: Camera) {
  @pointers.press(event)
  @stroke.clear()
  if tool is :draw | :erase and @pointers.count() == 1 and event.button == 0 {
    @extend_stroke(camera.place_under(event.x, event.y), tool, camera)
  }
}

// Returns how to move the camera, unless the pointer is using a tool.
pub fn Grip.move(edit self, event: PointerEvent, tool: Tool, camera: Camera) -> Motion? {
  gesture = try @pointers.move(event)
  if @stroke.is_empty() { return gesture }
  @extend_stroke(camera.place_under(event.x, event.y), tool, camera)
  none
}

fn Grip.extend_stroke(edit self, place: Vec2, tool: Tool, camera: Camera) {
  if tool is :erase {
    @requests.push(:erase(@stroke.last() else place, place, eraser_reach(camera)))
  }

  @stroke.push(place)
}

pub fn Grip.lift(edit self, event: PointerEvent, tool: Tool, camera: Camera) {
  (is_tap, place) = (@pointers.lift(event), camera.place_under(event.x, event.y))
  if is_tap and tool is :look { @requests.push(:pick(place)) }
  if is_tap and tool is :crowd { @requests.push(:gather(place)) }
  finished = @stroke.take()
  if tool is :draw and not finished.is_empty() { @requests.push(:draw(finished)) }
}

pub fn Grip.cancel(edit self, event: PointerEvent) {
  @pointers.cancel(event)
  @stroke.clear()
}
