// Gives the canvas's events to the grip and the camera, and carries out what the grip asks for.
import browser
import shading { Vec2, rgb }
import extra/gestures { Motion }
import ./desk
import ./grip as grips { Grip, Tap, eraser_reach }
import ./picture/marks { Mark }
import ./ride_along
import ./settings
import ./viewpoint

pub const pencil_color = rgb(0.5, 0.8, 1)
const eraser_color = rgb(1, 0.2, 0.2)

// With Shift, an arrow moves the view this share of its usual step.
const fine_step = 0.1

var grip = Grip()
var taps: List<Tap> = []

pub live is_anchored = @grip.anchor is not none

task give_up_line {
  restart on settings.tool, desk.openings

  @grip.anchor = none
}

pub fn take_taps() -> List<Tap> { @taps.take() }

fn pass_on_requests() {
  for request in @grip.requests.take() {
    match request {
      :tap(tap) => @taps.push(tap)
      :draw(stroke) => desk.draw(stroke)
      :erase(from, to, radius) => desk.erase(from, to, radius)
      :end_step => desk.end_step()
      :give_up_step => desk.give_up_step()
    }
  }
}

pub fn press(event: PointerEvent) {
  @grip.press(event, settings.tool, viewpoint.camera)
  pass_on_requests()
  if @grip.stroke?.tool is some(:draw | :erase) { ride_along.get_off() }
}

pub fn press_anywhere(event: PointerEvent) {
  is_primary = browser.event_of(event.handle)?.as<browser.PointerEvent>()?.is_primary
  @grip.press_anywhere(is_primary == false)
  pass_on_requests()
}

pub fn move(event: PointerEvent) {
  motion = @grip.move(event, viewpoint.camera)
  pass_on_requests()
  gesture = motion else return
  if gesture.pointer_count == 1 { ride_along.get_off() }
  viewpoint.move(gesture)
}

pub fn lift(event: PointerEvent) {
  @grip.lift(event, viewpoint.camera)
  pass_on_requests()
}

pub fn cancel(event: PointerEvent) {
  @grip.cancel(event)
  pass_on_requests()
}

pub fn turn_wheel(event: PointerEvent) {
  event.prevent_default()
  viewpoint.move(gestures.wheel(event, always_zooms: true))
}

// The pencil's line, the eraser's ring, or a line that's been begun from the keyboard.
pub fn overlay() -> List<Mark> {
  if @grip.anchor is some(start) {
    color = if settings.tool is :erase { eraser_color } else { pencil_color }
    return marks.line([start, viewpoint.camera.center], color)
  }

  stroke = @grip.stroke else return []
  match stroke.tool {
    :draw => marks.line(stroke.points, pencil_color)
    :erase => [marks.ring(stroke.tip(), eraser_reach(viewpoint.camera), eraser_color)]
    :look | :crowd => []
  }
}

// While the canvas has the focus, the arrows pan, + and - zoom, and Enter uses the tool.
pub fn press_key(event: KeyEvent) {
  if event.key == "Escape" { @grip.anchor = none }
  if event.key == "Enter" and not event.repeat {
    @grip.press_enter(settings.tool, viewpoint.camera)
    pass_on_requests()
    if @is_anchored { ride_along.get_off() }
  }

  window = viewpoint.camera.window.to_f64()
  gesture = gestures.key(event, window.x, window.y) else return
  event.prevent_default()
  if gesture.scale == 1 { ride_along.get_off() }
  share = if event.shift { fine_step } else { 1.0 }
  viewpoint.move(Motion { ..gesture, dx: gesture.dx * share, dy: gesture.dy * share })
}
