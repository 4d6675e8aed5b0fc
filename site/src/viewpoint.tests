// What the page's camera shows as it's moved, zoomed and fitted.
import shading { Rgb, Vec2, direction, vec2 }
import test_tabs { BrowserTab, css, wait }
import ./pages { drag, draw_frame, harbor_link, open_with_gpu, pick, pods_out }
import ./picture/districts { district_color }
import ./picture/guideways
import ./pixels { bluest_near, shows }

with test_tabs

// Whether a station's ring is drawn around a spot in the window, at a zoom of 12.
fn has_ring(tab: BrowserTab, center: Vec2, color: Rgb) -> Bool {
  spots = List.filled_by(8, k => center + direction(F32(k)) * (2.6 * 12))
  spots.count(spot => shows(tab.color_at(css("canvas"), F64(spot.x), F64(spot.y)), color)) >= 3
}

test "zooming in and dragging moves a station with the pointer" {
  set_time_limit(720s)
  tab = open_with_gpu()
  tab.click("Pause")
  for _ in 0..3 { tab.click("Zoom in") }
  wait(2s)
  drag(tab, [vec2(500, 200), vec2(550, 150), vec2(700, 100)])
  draw_frame(tab)
  expect has_ring(tab, vec2(650, 200), district_color(Vec2.zero()))
  expect not has_ring(tab, vec2(450, 300), district_color(Vec2.zero()))
}

// Counts the bright pixels in a row of 40 spots, which starts at `left`, halfway down the window.
fn lit_spots(tab: BrowserTab, left: Int) -> Int {
  List
    .filled_by(40, k => tab.color_at(css("canvas"), F64(left + 3 * k), 300))
    .count(color => color.r + color.g + color.b > 200)
}

test "Show all shows the whole web, even if it's pressed before the GPU has started" {
  set_time_limit(720s)
  tab = open_with_gpu(is_gpu_late: true)
  tab.click("Pause")
  tab.click("Show all")
  expect tab.is_visible("This page needs WebGPU.")
  wait(5s)
  draw_frame(tab)

  // Eddies fills the width that's left beside the panel.
  expect lit_spots(tab, 310) >= 3 and lit_spots(tab, 750) >= 3 and lit_spots(tab, 160) == 0
}

// Whether a guideway's curbs are on both sides of a spot, and so its deck runs across through it.
fn has_deck_across(tab: BrowserTab, spot: Vec2, zoom: F32) -> Bool {
  [-1.0, 1.0].all(side => {
    y = F64(spot.y) + side * F64(guideways.half_width * zoom)
    bluest_near(tab, F64(spot.x), y) > bluest_near(tab, F64(spot.x), y + side * 12) + 8
  })
}

// In a window of 1280 by 800, the grid is 712 cells high with its decks, and has 667 pixels between
// the top and the hint. So it's about 940 pixels wide, and is centered to the right of the panel.
fn shows_grid_fitted(tab: BrowserTab) -> Bool {
  (panel, hint) = (tab.bounding_box(css(".panel")), tab.bounding_box(css(".hint")))
  middle = vec2(F32(panel.x + panel.width + 1280), F32(hint.y)) / 2
  zoom = F32(hint.y - 32) / (700 + 2 * guideways.half_width)
  expect 1000 * zoom > 700 and F64(middle.x - 500 * zoom) > panel.x + panel.width
  draw_frame(tab)
  [vec2(-490, -280), vec2(490, -280), vec2(-490, 280), vec2(490, 280)].all(
    corner => has_deck_across(tab, middle + corner * zoom, zoom)
  )
}

test "a link opens running and fitted to the window, and Show all fits it again" {
  set_time_limit(720s)
  tab = open_with_gpu(harbor_link(), width: 1280, height: 800)
  tab.click("Pause")
  expect pods_out(tab) > 5000 and shows_grid_fitted(tab)

  while tab.is_enabled("Zoom out") { tab.click("Zoom out") }
  wait(3s)
  expect not shows_grid_fitted(tab)
  tab.click("Show all")
  wait(3s)
  expect shows_grid_fitted(tab)

  // A design opens that way too.
  drag(tab, [vec2(600, 400), vec2(700, 450), vec2(900, 500)])
  pick(tab, "Duplicate")
  tab.type("Web", "Blank")
  wait(1s)
  tab.type("Web", "Harbor")
  wait(3s)
  expect shows_grid_fitted(tab)
}
