import shading { vec2 }
import test_tabs { BrowserTab, css }
import ./map/samples { small_grid }
import ./pages { drag, draw_grid, draw_line, open_page, point_at }

with test_tabs

// Presses a button for as long as it's enabled, and returns how many times that was.
fn exhaust(tab: BrowserTab, button: Str) -> Int {
  var presses = 0
  while tab.is_enabled(button) {
    tab.click(button)
    presses += 1
  }

  presses
}

test "each stroke and each drag of the eraser is one step, unless it changed nothing" {
  set_time_limit(300s)
  tab = open_page()
  expect tab.is_disabled("Undo") and tab.is_disabled("Redo")
  draw_grid(tab)
  drag(tab, "Erase", small_grid().flat_map(line => line))
  drag(tab, "Draw", [vec2(100, 100)])
  drag(tab, "Erase", [vec2(100, 100), vec2(300, 100)])
  expect exhaust(tab, "Undo") == 11

  for _ in 0..3 { tab.click("Redo") }
  draw_line(tab, 0)
  expect tab.is_disabled("Redo") and exhaust(tab, "Undo") == 4
}

test "the keys undo and redo, wherever the focus is" {
  set_time_limit(300s)
  tab = open_page()
  drag(tab, "Draw", [vec2(-500, -100), vec2(500, 150)])
  for target in [css("canvas"), "Web", "Patience", "Erase"] {
    tab.press_in(target, "ctrl+z")
    expect tab.is_disabled("Undo") and tab.is_enabled("Redo")
    tab.press_in(target, "ctrl+shift+z")
    expect tab.is_enabled("Undo") and tab.is_disabled("Redo")
  }

  // A line that's drawn or erased from the keyboard is a step too.
  tab.type("Web", "Blank")
  tab.click("Throw away")
  for key in ["enter", "right", "enter"] { tab.press_in(css("canvas"), key) }
  tab.click("Erase")
  for key in ["enter", "down", "enter"] { tab.press_in(css("canvas"), key) }
  expect exhaust(tab, "Undo") == 2
}

test "a drag of the eraser that's cut short is still a step" {
  set_time_limit(300s)
  tab = open_page()
  tab.click("Erase")
  tab.finger_down(css("canvas"), 900, 500)
  tab.finger_move(css("canvas"), 1300, 900)
  expect tab.is_disabled("Undo")
  if each(false, true) {
    tab.cancel_touch()
  } else {
    tab.finger_down(css("canvas"), 500, 500, finger: 2)
  }

  expect tab.is_enabled("Undo")
}
