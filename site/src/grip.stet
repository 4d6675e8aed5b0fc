// Turns what the pointers and the Enter key do into things to do to the world.
import shading { Vec2 }
import extra/gestures { Motion, Pointers }
import ./camera as cameras { Camera }
import ./picture/guideways { half_width }
import ./settings { Tool }

// This is in CSS pixels.
const eraser_radius: F32 = 16

// Something to do to the world or its web.
pub type Request =
  | pick(place: Vec2)
  | toggle_crowd(place: Vec2)
  | draw(stroke: List<Vec2>)
  | erase(from: Vec2, to: Vec2, radius: F32)

// Where a tool has been in the world since it was put down. Until it's dragged, that's one point.
pub data Stroke { tool: Tool, points: List<Vec2> }

// `anchor` is where a straight line starts, if one has been begun from the keyboard.
pub type Grip {
  pointers: Pointers = Pointers(),
  pub readonly stroke: Stroke? = none,
  pub anchor: Vec2? = none,
  pub requests: List<Request> = [],
}

pub fn Grip.new() -> Grip { Grip {} }

// From close up it grows, so as to reach a guideway's center line from anywhere on its deck.
pub fn eraser_reach(camera: Camera) -> F32 { max(eraser_radius / camera.zoom, half_width) }

// Whatever the tool, a second finger or another button moves the camera. So a press does nothing
// until it turns out to be a drag or a tap.
pub fn Grip.press(edit self, event: PointerEvent, tool: Tool, camera: Camera) {
  @pointers.press(event)
  @anchor = none
  @stroke = if @pointers.count() == 1 and event.button == 0 {
    Stroke { tool, points: [camera.place_under(event.x, event.y)] }
  } else {
    none
  }
}

// Returns how to move the camera, unless the pointer is drawing or erasing.
pub fn Grip.move(edit self, event: PointerEvent, camera: Camera) -> Motion? {
  gesture = try @pointers.move(event)
  if edit @stroke is some(stroke) and stroke.tool is :draw | :erase {
    (from, to) = (stroke.tip(), camera.place_under(event.x, event.y))
    if stroke.tool is :erase { @requests.push(:erase(from, to, eraser_reach(camera))) }
    stroke.points.push(to)
    return none
  }

  gesture
}

pub fn Grip.lift(edit self, event: PointerEvent, camera: Camera) {
  (is_tap, place) = (@pointers.lift(event), camera.place_under(event.x, event.y))
  stroke = @stroke.take() else return
  match stroke.tool {
    :draw => if not is_tap { @requests.push(:draw(stroke.points)) }
    :look => if is_tap { @requests.push(:pick(place)) }
    :crowd => if is_tap { @requests.push(:toggle_crowd(place)) }
    :erase => if is_tap { @requests.push(:erase(place, place, eraser_reach(camera))) }
  }
}

pub fn Grip.cancel(edit self, event: PointerEvent) {
  @pointers.cancel(event)
  @stroke = none
}

pub fn Grip.give_up_stroke(edit self) { @stroke = none }

// Uses a tool in the middle of the view. The pencil and the eraser take one press for each end of
// a straight line.
pub fn Grip.press_enter(edit self, tool: Tool, camera: Camera) {
  place = camera.center
  match (tool, @anchor.take()) {
    (:look, _) => @requests.push(:pick(place))
    (:crowd, _) => @requests.push(:toggle_crowd(place))
    (:draw, some(start)) => @requests.push(:draw([start, place]))
    (:erase, some(start)) => @requests.push(:erase(start, place, eraser_reach(camera)))
    (_, none) => @anchor = place
  }
}

pub fn Stroke.tip(self) -> Vec2 { @points[@points.size - 1] }
