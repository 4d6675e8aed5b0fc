import random
import shading { Vec2, vec2 }
import test_tabs { BrowserTab, css }
import ./map/layouts { Layout }
import ./pages {
  chosen, draw_line, menu, open_harbor, open_page, saved_plan, saved_size, spot_of, still_view,
}

with test_tabs

const map = css("canvas")

fn link_of(tab: BrowserTab) -> Text? {
  tab.click("Copy link")
  tab.copied()
}

// Puts a finger on a place, and slides it this many pixels to the right.
fn slide_from(tab: BrowserTab, place: Vec2, pixels: F64) -> ignorable (F64, F64) {
  spot = spot_of(place, still_view)
  (x, y) = (F64(spot.x), F64(spot.y))
  tab.finger_down(map, x, y)
  tab.finger_move(map, x + pixels, y)
  (x + pixels, y)
}

// The fingers spread far enough to zoom all the way in.
fn pinch(tab: BrowserTab, place: Vec2, slide: F64) {
  (x, y) = slide_from(tab, place, slide)
  tab.finger_down(map, x, y + 20, finger: 2)
  tab.finger_move(map, x, y + 400, finger: 2)
  for finger in [1, 2] { tab.finger_up(finger: finger) }
}

test "a pinch with the eraser zooms, and leaves the design and its steps as they were" {
  set_time_limit(300s)
  tab = open_harbor()
  for x in [F32(0), 300] { draw_line(tab, x) }
  tab.click("Undo")
  (link, saved) = (link_of(tab), saved_plan(tab, "Harbor"))
  tab.click("Erase")
  pinch(tab, vec2(100, -140), each(12.0, 200.0))
  expect link_of(tab) == link and saved_plan(tab, "Harbor") == saved and tab.is_disabled("Zoom in")

  tab.click("Redo")
  expect saved_size(tab, "Harbor") == 72 and tab.is_disabled("Redo")
  for _ in 0..2 { tab.click("Undo") }
  expect saved_size(tab, "Harbor") == 70 and tab.is_disabled("Undo")

  tab.click("Redo")
  tab.reload()
  expect link_of(tab) == link
}

test "a pinch on Eddies makes no design, and a drag of one finger erases as one step" {
  set_time_limit(300s)
  guideway = Layout.eddies.build().links[4].arc.middle
  tab = open_page()
  link = link_of(tab)
  tab.click("Erase")
  pinch(tab, guideway, each(12.0, 200.0))
  expect chosen(tab) == "Eddies" and menu(tab) == [] and link_of(tab) == link

  tab.reload()
  tab.click("Erase")
  slide_from(tab, guideway, 200)
  tab.finger_up()
  expect saved_size(tab, "Eddies 1") < 330
  tab.click("Undo")
  expect saved_size(tab, "Eddies 1") == 330 and tab.is_disabled("Undo")
}

test "a design that's duplicated in the middle of a pinch is saved whole" {
  set_time_limit(300s)
  tab = open_harbor()
  tab.click("Erase")
  (x, y) = slide_from(tab, vec2(100, -140), 200)
  tab.press_in("Rename, duplicate or delete", "enter")
  for key in ["down", "enter"] { tab.press(key) }
  tab.finger_down(map, x, y + 20, finger: 2)
  expect saved_plan(tab, "Harbor 1") == saved_plan(tab, "Harbor")
}

// Puts a finger on the map, or now and then on the panel. Returns whether it's on the map.
fn land(tab: BrowserTab, finger: Int, edit rng: random.Rng) -> Bool {
  if rng.chance(0.25) {
    tab.finger_down(css(".panel h1"), F64(20 * finger), 10, finger: finger)
    return false
  }

  tab.finger_down(map, F64(500 + rng.below(1200)), F64(300 + rng.below(300)), finger: finger)
  true
}

test "whatever the tool, a touch of several fingers changes no web, no step and nothing that's saved" {
  set_time_limit(600s)
  var rng = random.new(each(0..4))
  tab = open_harbor()
  for x in [F32(0), 300] { draw_line(tab, x) }
  tab.click("Undo")
  (link, saved) = (link_of(tab), saved_plan(tab, "Harbor"))
  for tool in ["Erase", "Erase", "Draw", "Erase", "Crowd", "Erase", "Look", "Erase"] {
    tab.click(tool)
    var fingers = List.filled_by(2 + rng.below(2), k => k + 1)
    for finger in fingers {
      if land(tab, finger, edit rng) and rng.chance(0.8) {
        tab.finger_move(map, F64(500 + rng.below(1200)), F64(300 + rng.below(800)), finger: finger)
      }
    }

    rng.shuffle(edit fingers)
    if rng.chance(0.2) {
      tab.cancel_touch()
    } else {
      for finger in fingers { tab.finger_up(finger: finger) }
    }

    expect link_of(tab) == link and menu(tab) == ["Harbor"] and saved_plan(tab, "Harbor") == saved
    expect tab.is_enabled("Undo") and tab.is_enabled("Redo")
  }
}
