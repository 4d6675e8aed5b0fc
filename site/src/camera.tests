const start = Camera { zoom: 2, window: vec2(800, 600) }

test "what's under a pinch stays under it" {
  var camera = start
  camera.follow(Motion { x: 110, y: 80, dx: 10, dy: -20, scale: 2 })
  expect camera.zoom == 4 and camera.place_under(110, 80) == start.place_under(100, 100)
}

test "the map can't be lost" {
  var camera = start
  camera.follow(Motion { x: 0, y: 0, dx: -1e6, dy: -1e6, scale: 0 })
  expect camera.center == half_size and camera.zoom == start.farthest_zoom()
}

type Change = resize(u8, u8) | pinch(u8)

test "however it's zoomed and resized, the map spans the window one way or the other" (
  changes: List<Change>,
) {
  var camera = Camera {}
  for change in changes {
    match change {
      :resize(width, height) => camera.resize(vec2(F32(width), F32(height)) * 15 + 1)
      :pinch(amount) => camera.follow(Motion { x: 0, y: 0, scale: F64(amount) / 50 })
    }

    spanned = half_size * 2 * camera.zoom / camera.window
    expect max(spanned.x, spanned.y) > 0.999
  }
}
