import shading { Vec2, vec2 }
import test_tabs { BrowserTab, css }
import ./map/layouts { Layout }
import ./pages { chosen, draw_line, menu, open_harbor, open_page, saved_plan, saved_size, spot_of }

with test_tabs

const map = css("canvas")

fn link_of(tab: BrowserTab) -> Text? {
  tab.click("Copy link")
  tab.copied()
}

// Puts a finger on a place, and slides it this many pixels to the right.
fn slide_from(tab: BrowserTab, place: Vec2, pixels: F64) -> ignorable (F64, F64) {
  (x, y) = spot_of(place)
  tab.finger_down(map, x, y)
  tab.finger_move(map, x + pixels, y)
  (x + pixels, y)
}

// The fingers spread far enough to zoom all the way in.
fn pinch(tab: BrowserTab, place: Vec2, slide: F64) {
  (x, y) = slide_from(tab, place, slide)
  tab.finger_down(map, x, y + 20, finger: 2)
  tab.finger_move(map, x, y + 400, finger: 2)
  for finger in [1, 2] { tab.finger_up(finger: finger) }
}

test "a pinch with the eraser zooms, and leaves the design and its steps as they were" {
  set_time_limit(300s)
  tab = open_harbor()
  for x in [F32(0), 300] { draw_line(tab, x) }
  tab.click("Undo")
  (link, saved) = (link_of(tab), saved_plan(tab, "Harbor"))
  tab.click("Erase")
  pinch(tab, vec2(100, -140), each(12.0, 200.0))
  expect link_of(tab) == link and saved_plan(tab, "Harbor") == saved and tab.is_disabled("Zoom in")

  tab.click("Redo")
  expect saved_size(tab, "Harbor") == 72 and tab.is_disabled("Redo")
  for _ in 0..2 { tab.click("Undo") }
  expect saved_size(tab, "Harbor") == 70 and tab.is_disabled("Undo")

  tab.click("Redo")
  tab.reload()
  expect link_of(tab) == link
}

test "a pinch on Eddies makes no design, and a drag of one finger erases as one step" {
  set_time_limit(300s)
  guideway = Layout.eddies.build().links[4].arc.middle
  tab = open_page()
  link = link_of(tab)
  tab.click("Erase")
  pinch(tab, guideway, each(12.0, 200.0))
  expect chosen(tab) == "Eddies" and menu(tab) == [] and link_of(tab) == link

  tab.reload()
  tab.click("Erase")
  slide_from(tab, guideway, 200)
  tab.finger_up()
  expect saved_size(tab, "Eddies 1") < 330
  tab.click("Undo")
  expect saved_size(tab, "Eddies 1") == 330 and tab.is_disabled("Undo")
}
