import shading { vec2 }
import test_tabs { BrowserTab, css }
import ./map/samples { small_grid }
import ./pages {
  draw_grid, draw_line, open_harbor, open_page, press_keys, saved_size, spot_of, still_view,
  use_tool,
}

with test_tabs

// Presses a button for as long as it's enabled, and returns how many times that was.
fn exhaust(tab: BrowserTab, button: Str) -> Int {
  var presses = 0
  while tab.is_enabled(button) {
    tab.click(button)
    presses += 1
  }

  presses
}

test "each stroke and each drag of the eraser is one step, unless it changed nothing" {
  set_time_limit(300s)
  tab = open_page()
  expect tab.is_disabled("Undo") and tab.is_disabled("Redo")
  draw_grid(tab)
  use_tool(tab, "Erase", small_grid().flat_map(line => line))
  use_tool(tab, "Draw", [vec2(100, 100)])
  use_tool(tab, "Erase", [vec2(100, 100), vec2(300, 100)])
  expect exhaust(tab, "Undo") == 11

  for _ in 0..3 { tab.click("Redo") }
  draw_line(tab, 0)
  expect tab.is_disabled("Redo") and exhaust(tab, "Undo") == 4
}

test "the keys undo and redo, wherever the focus is" {
  set_time_limit(300s)
  tab = open_page()
  use_tool(tab, "Draw", [vec2(-500, -100), vec2(500, 150)])
  for target in [css("canvas"), "Web", "Patience", "8 pods", "Erase"] {
    tab.press_in(target, "ctrl+z")
    expect tab.is_disabled("Undo") and tab.is_enabled("Redo")
    tab.press_in(target, "ctrl+shift+z")
    expect tab.is_enabled("Undo") and tab.is_disabled("Redo")
  }

  // A line that's drawn or erased from the keyboard is a step too.
  tab.type("Web", "Blank")
  press_keys(tab, "enter right enter")
  tab.click("Erase")
  press_keys(tab, "enter down enter")
  expect exhaust(tab, "Undo") == 2
}

test "Undo in the middle of a drag takes back the drag so far, and Redo there saves it" {
  set_time_limit(300s)
  tab = open_harbor()
  draw_line(tab, 0)
  tab.click("Undo")
  tab.click("Erase")
  spot = spot_of(vec2(100, -140), still_view)
  tab.finger_down(css("canvas"), F64(spot.x), F64(spot.y))
  tab.finger_move(css("canvas"), F64(spot.x) + 20, F64(spot.y))
  if each(false, true) {
    tab.press("ctrl+z")
    expect saved_size(tab, "Harbor") == 70 and tab.is_disabled("Undo")
  }

  // The drag has taken the line's place as the step to redo.
  tab.press("ctrl+shift+z")
  expect saved_size(tab, "Harbor") == 69 and tab.is_disabled("Redo")
  tab.finger_up()
  expect exhaust(tab, "Undo") == 1
}

test "a drag of the eraser that's cut short is still a step" {
  set_time_limit(300s)
  tab = open_page()
  tab.click("Erase")
  tab.finger_down(css("canvas"), 900, 500)
  tab.finger_move(css("canvas"), 1300, 900)
  expect tab.is_disabled("Undo")
  tab.cancel_touch()
  expect tab.is_enabled("Undo")
}
