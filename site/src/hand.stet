// What the pointer and the fingers do on the canvas.
import extra/gestures { Pointers }
import ./viewpoint

var pointers = Pointers()

pub fn press(event: PointerEvent) { @pointers.press(event) }

pub fn move(event: PointerEvent) {
  if @pointers.move(event) is some(gesture) { viewpoint.move(gesture) }
}

pub fn lift(event: PointerEvent) { @pointers.lift(event) }

pub fn cancel(event: PointerEvent) { @pointers.cancel(event) }

pub fn turn_wheel(event: PointerEvent) {
  event.prevent_default()
  viewpoint.move(gestures.wheel(event, always_zooms: true))
}
