import shading { vec2 }
import ./camera { closest_zoom }
import ./map/samples { sample_web }
import ./map/sketch { Outcome }
import ./map/web { Web }
import ./picture/guideways { half_width }

// In this view a place in the world is at the same spot in the window.
const plain_view = Camera { center: vec2(400, 300), zoom: 1, window: vec2(800, 600) }

fn at(x: F64, y: F64, id: Int = 1, button: Int = 0) -> PointerEvent {
  PointerEvent { x, y, id, button }
}

table tool_for(request: Request) -> Tool? {
  :tap(:pick(_))             => :look
  :tap(:toggle_crowd(_))     => :crowd
  :draw(_)                   => :draw
  :erase(..)                 => :erase
  :end_step or :give_up_step => none
}

// Leaves out the requests that are only about steps.
fn tool_uses(requests: [Request]) -> List<Request> {
  requests.filter(it => tool_for(it) is not none)
}

// What comes of pressing at the first of these spots, moving through the rest, and lifting.
fn drag(tool: Tool, spots: [PointerEvent], camera: Camera = plain_view) -> List<Request> {
  var grip = Grip()
  grip.press(spots[0], tool, camera)
  for spot in spots[1..] { _ = grip.move(spot, camera) }
  grip.lift(spots[spots.size - 1], camera)
  tool_uses(grip.requests)
}

test "a tap picks a pod, calls a crowd or erases" {
  place = vec2(10, 20)
  expect drag(:look, [at(10, 20)]) == [:tap(:pick(place))]
  expect drag(:crowd, [at(10, 20)]) == [:tap(:toggle_crowd(place))]
  expect drag(:erase, [at(10, 20)]) == [:erase(place, place, 16)]
}

test "a drag draws or erases, and with any other tool asks for nothing" {
  spots = [at(10, 20), at(90, 20), at(90, 70)]
  expect drag(:draw, spots) == [:draw([vec2(10, 20), vec2(90, 20), vec2(90, 70)])]
  expect drag(:erase, spots)
    == [:erase(vec2(10, 20), vec2(90, 20), 16), :erase(vec2(90, 20), vec2(90, 70), 16)]
  expect drag(each(Tool.look, Tool.crowd), spots) == []
}

test "pinching to zoom with the eraser chosen erases nothing" {
  var grip = Grip()
  grip.press(at(100, 100), :erase, plain_view)
  grip.press(at(200, 100, id: 2), :erase, plain_view)
  expect grip.move(at(300, 100, id: 2), plain_view) is not none
  grip.lift(at(300, 100, id: 2), plain_view)
  grip.lift(at(100, 100), plain_view)
  expect tool_uses(grip.requests) == []
}

test "a click of the right button calls no crowd" {
  expect drag(:crowd, [at(10, 20, button: 2)]) == []
}

type Ending = lift | interruption | finger_on_map | finger_on_control | other_button

test "a drag of the eraser is one step, unless a second finger or another button gives it up" {
  var grip = Grip()
  grip.press(at(10, 20), :erase, plain_view)
  expect grip.requests.take() == [:end_step]

  grip.press_anywhere(false)
  _ = grip.move(at(90, 20), plain_view)
  grip.press_enter(:erase, plain_view)
  expect grip.requests.take() == [:erase(vec2(10, 20), vec2(90, 20), 16)]

  ending = each(Ending.all)
  match ending {
    :lift => grip.lift(at(90, 20), plain_view)
    :interruption => grip.cancel(at(90, 20))
    :finger_on_map => grip.press(at(0, 0, id: 2), :erase, plain_view)
    :finger_on_control => grip.press_anywhere(true)
    :other_button => grip.press(at(90, 20, button: 2), :erase, plain_view)
  }

  expect grip.requests
    == if ending is :lift | :interruption { [:end_step] } else { [:give_up_step] }
  expect grip.stroke is none
}

type Finger = Int where 0 <= it < 2
type Touch = press_or_lift(Finger, is_main_button: Bool) | slide(Finger, i8, i8) | choose(Tool)

test "only a drag or a tap of one pointer's main button uses a tool, and the one it began with" (
  first_tool: Tool,
  touches: List<Touch>,
) {
  var grip = Grip(), tool = first_tool, in_use: Tool? = none
  var down: List<PointerEvent?> = [none, none]
  for touch in touches {
    match touch {
      :choose(chosen) => tool = chosen
      :slide(finger, x, y) => if down[finger] is not none {
        event = at(F64(x), F64(y), finger)
        down[finger] = event
        _ = grip.move(event, plain_view)
      }
      :press_or_lift(finger, is_main_button) => if down[finger].take() is some(event) {
        grip.lift(event, plain_view)
      } else {
        event = at(0, 0, finger, button: if is_main_button { 0 } else { 2 })
        in_use = if is_main_button and down.all(it => it is none) { tool } else { none }
        down[finger] = event
        grip.press(event, tool, plain_view)

        // It's too soon to tell this from the start of a pinch.
        expect tool_uses(grip.requests) == []
      }
    }

    expect tool_uses(grip.requests.take()).all(request => tool_for(request) == in_use)
  }
}

// Carries out a drag. The page has nothing to say if its outcome is whole.
fn drag_on(edit web: Web, tool: Tool, spots: [PointerEvent], zoom: F32) -> Outcome {
  var outcome = Outcome.whole
  for request in drag(tool, spots, Camera { zoom, window: vec2(800, 600) }) {
    if request is :draw(stroke) { outcome = sketch.draw(edit web, stroke) }
    if request is :erase(from, to, radius) { _ = sketch.erase(edit web, [from, to], radius) }
  }

  outcome
}

// It runs across the middle of the window.
fn one_guideway() -> Web { sample_web([vec2(-100, 0), vec2(100, 0)], [(0, 1)]) }

test "from close up, a line across half the window is too small to build, and the page is told" {
  var web = Web()
  expect drag_on(edit web, :draw, [at(200, 300), at(600, 300)], closest_zoom) == :piece_left_out
}

test "from close up, a drag along a guideway's inner lane erases it" {
  var web = one_guideway()
  _ = drag_on(edit web, :erase, [at(200, 322), at(600, 322)], closest_zoom)
  expect not web.links[0].is_open()
}

const zooms: List<F32> = [0.2, 0.5, 1, 2, 6, 12, closest_zoom]

test "at any zoom, a drag of the pencil is built or reported, and a tap is neither" (length: u8) {
  zoom = each(zooms)
  var web = Web()
  expect drag_on(edit web, :draw, [at(200, 300), at(201, 301)], zoom) == :whole and web == Web()

  outcome = drag_on(edit web, :draw, [at(200, 300), at(220 + 2 * F64(length), 300)], zoom)
  expect outcome == if web.links.is_empty() { :piece_left_out } else { :whole }
}

test "at any zoom, the eraser works anywhere on a guideway's deck, and not far beside it" {
  (zoom, share) = (each(zooms), each(-0.99, -0.5, 0.0, 0.2, 0.99))
  edge = F64(half_width * zoom)
  var web = one_guideway()
  _ = drag_on(edit web, :erase, [at(400, 300 + edge + 17)], zoom)
  expect web.links[0].is_open()
  _ = drag_on(edit web, :erase, [at(400, 300 + edge * share)], zoom)
  expect not web.links[0].is_open()
}
