// Turns what the pointers and the Enter key do into requests, and decides what comes of a stroke:
// - It becomes a step when its pointer is lifted, or when Enter finishes its line.
// - If the browser interrupts it, the eraser's becomes a step too, and the pencil's is lost.
// - It's given up when a second finger lands or another button is pressed.
// Undo and Redo don't wait for any of those, and make a step of the eraser's drag so far.
import shading { Vec2 }
import extra/gestures { Motion, Pointers }
import ./camera as cameras { Camera }
import ./picture/guideways { half_width }
import ./settings { Tool }

// This is in CSS pixels.
const eraser_radius: F32 = 16

// Something for the stage to do to the world before its next frame.
pub type Tap = pick(place: Vec2) | toggle_crowd(place: Vec2)

// All but a tap are for the desk. What's drawn and erased stays in doubt until its step is ended or
// given up.
pub type Request =
  | tap(Tap)
  | draw(stroke: List<Vec2>)
  | erase(from: Vec2, to: Vec2, radius: F32)
  | end_step
  | give_up_step

// Where a tool has been in the world since it was put down. Until it's dragged, that's one point.
pub data Stroke { tool: Tool, points: List<Vec2> }

// `anchor` is where a straight line starts, if one has been begun from the keyboard.
pub type Grip {
  pointers: Pointers = Pointers(),
  pub readonly stroke: Stroke? = none,
  pub anchor: Vec2? = none,
  pub requests: List<Request> = [],
}

pub fn Grip.new() -> Grip { Grip {} }

// From close up it grows, so as to reach a guideway's center line from anywhere on its deck.
pub fn eraser_reach(camera: Camera) -> F32 { max(eraser_radius / camera.zoom, half_width) }

// Whatever the tool, a second finger or another button moves the camera. So a press does nothing
// until it turns out to be a drag or a tap.
pub fn Grip.press(edit self, event: PointerEvent, tool: Tool, camera: Camera) {
  @pointers.press(event)
  @anchor = none
  if @pointers.count() != 1 or event.button != 0 { return @give_up_stroke() }

  // The last stroke's lift may never have come.
  @end_stroke()
  @stroke = Stroke { tool, points: [camera.place_under(event.x, event.y)] }
}

// Call this for every press on the page, since either finger of a pinch may land on a control. It
// comes after `press`, if that's called too.
pub fn Grip.press_anywhere(edit self, is_second_finger: Bool) {
  if is_second_finger { @give_up_stroke() }
}

fn Grip.end_stroke(edit self) {
  @stroke = none
  @requests.push(:end_step)
}

fn Grip.give_up_stroke(edit self) {
  @stroke = none
  @requests.push(:give_up_step)
}

// Returns how to move the camera, unless the pointer is drawing or erasing.
pub fn Grip.move(edit self, event: PointerEvent, camera: Camera) -> Motion? {
  gesture = try @pointers.move(event)
  if edit @stroke is some(stroke) and stroke.tool is :draw | :erase {
    (from, to) = (stroke.tip(), camera.place_under(event.x, event.y))
    if stroke.tool is :erase { @requests.push(:erase(from, to, eraser_reach(camera))) }
    stroke.points.push(to)
    return none
  }

  gesture
}

pub fn Grip.lift(edit self, event: PointerEvent, camera: Camera) {
  (is_tap, place) = (@pointers.lift(event), camera.place_under(event.x, event.y))
  stroke = @stroke.take() else return @end_stroke()
  match stroke.tool {
    :draw => if not is_tap { @requests.push(:draw(stroke.points)) }
    :look => if is_tap { @requests.push(:tap(:pick(place))) }
    :crowd => if is_tap { @requests.push(:tap(:toggle_crowd(place))) }
    :erase => if is_tap { @requests.push(:erase(place, place, eraser_reach(camera))) }
  }

  @end_stroke()
}

pub fn Grip.cancel(edit self, event: PointerEvent) {
  @pointers.cancel(event)
  @end_stroke()
}

// Uses a tool in the middle of the view. The pencil and the eraser take one press for each end of
// a straight line.
pub fn Grip.press_enter(edit self, tool: Tool, camera: Camera) {
  place = camera.center
  match (tool, @anchor.take()) {
    (:look, _) => @requests.push(:tap(:pick(place)))
    (:crowd, _) => @requests.push(:tap(:toggle_crowd(place)))
    (:draw, some(start)) => @requests.push(:draw([start, place]))
    (:erase, some(start)) => @requests.push(:erase(start, place, eraser_reach(camera)))
    (_, none) => @anchor = place
  }

  // A step lasts for as long as the eraser is held down.
  if @stroke?.tool != :erase { @requests.push(:end_step) }
}

pub fn Stroke.tip(self) -> Vec2 { @points[@points.size - 1] }
