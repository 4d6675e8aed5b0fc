const start = Camera { zoom: 2, window: vec2(800, 600) }

test "what's under a pinch stays under it" {
  var camera = start
  camera.follow(Motion { x: 110, y: 80, dx: 10, dy: -20, scale: 2 })
  expect camera.zoom == 4 and camera.place_under(110, 80) == start.place_under(100, 100)
}

test "the map can't be lost" {
  var camera = start
  camera.follow(Motion { x: 0, y: 0, dx: -1e6, dy: -1e6, scale: 0 })
  expect camera.center == half_size and camera.zoom == start.farthest_zoom()
}

type Change = resize(u8, u8) | pinch(u8)

test "however it's zoomed and resized, the map spans the window one way or the other" (
  changes: List<Change>,
) {
  var camera = Camera {}
  for change in changes {
    match change {
      :resize(width, height) => camera.resize(vec2(F32(width), F32(height)) * 15 + 1)
      :pinch(amount) => camera.follow(Motion { x: 0, y: 0, scale: F64(amount) / 50 })
    }

    spanned = half_size * 2 * camera.zoom / camera.window
    expect max(spanned.x, spanned.y) > 0.999
  }
}

test "zooming out from anywhere ends on the whole map" {
  var camera = Camera { ..start, center: each(half_size, vec2(-300, 900)) }
  for _ in 0..60 { camera.follow(Motion { x: 700, y: 20, scale: 0.8 }) }
  expect camera.zoom == start.farthest_zoom() and camera.center.length() * camera.zoom < 1
}

fn spot_of(camera: Camera, place: Vec2) -> Vec2 {
  (place - camera.center) * camera.zoom + camera.window / 2
}

const panel = Area { low: vec2(16, 16), high: vec2(272, 450) }
const toolbar = Area { low: vec2(100, 520), high: vec2(700, 584) }

test "a drawing is fitted into the largest space that suits it" {
  var camera = start
  camera.fit(Area { low: vec2(0, 0), high: vec2(992, 100) }, [panel, toolbar])
  expect camera.zoom == 0.5 and spot_of(camera, vec2(0, 50)) == vec2(288, 260)

  // This one is thin enough to go between the panel and the toolbar.
  camera.fit(Area { low: vec2(0, 0), high: vec2(768, 20) }, [panel, toolbar])
  expect camera.zoom == 1 and spot_of(camera, vec2(0, 10)) == vec2(16, 485)

  camera.fit(Area { low: vec2(0, 0), high: vec2(60, 12) }, [panel, toolbar])
  expect camera.zoom == 1.5
}

test "any drawing is fitted inside the window and clear of the controls, and stays put" (
  one: (i8, i8),
  other: (i8, i8),
) {
  [a, b] = [one, other].map(((x, y)) => vec2(F32(x), F32(y)) / 127 * half_size) else panic("two")
  drawing = Area { low: a.min(b) - 6, high: a.max(b) + 6 }
  var camera = start
  camera.fit(drawing, [panel, toolbar])

  // Each frame gives the window's size again, and a drag may begin with no movement.
  camera.resize(start.window)
  camera.follow(Motion { x: 400, y: 300 })
  shown = Area { low: spot_of(camera, drawing.low), high: spot_of(camera, drawing.high) }
  expect shown.low.x > 15 and shown.low.y > 15 and shown.high.x < 785 and shown.high.y < 585
  expect not shown.overlaps(panel) and not shown.overlaps(toolbar) and camera.zoom <= 1.5
}

test "a window that the controls cover is used whole" {
  var camera = start
  camera.fit(Area { low: vec2(-800, -10), high: vec2(800, 10) }, [
    Area { low: Vec2.zero(), high: start.window },
  ])
  expect camera.zoom == 0.5 and camera.center == Vec2.zero()
}

test "something that's followed stays in the middle, unless a control is near it" {
  expect start.clear_spot(24, [panel, toolbar]) == vec2(400, 300)

  // The most room is above this card, between the panel and the window's edge.
  card = Area { low: vec2(300, 320), high: vec2(600, 450) }
  expect start.clear_spot(24, [panel, toolbar, card]) == vec2(536, 160)
  expect start.clear_spot(24, [Area { low: Vec2.zero(), high: start.window }]) == vec2(400, 300)
}
