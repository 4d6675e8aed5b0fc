import test_tabs { BrowserTab, css }
import ../keep/packing
import ../map/samples { grid_plan }
import ../pages { chosen, draw_line, open_harbor, pick, saved_size }

with test_tabs

// The tool and the pace.
fn pressed(tab: BrowserTab) -> List<Text> {
  ["Tool", "Pace"].map(group => tab.name_of(css("[aria-label={group}] [aria-pressed=true]")))
}

fn add_design(tab: BrowserTab, name: Str) {
  tab.store(:unsent, "design/{name}", packing.pack(grid_plan()))
}

test "the keys pick tools after the Web menu has been opened and closed, and the steps are kept" {
  set_time_limit(300s)
  tab = open_harbor()
  add_design(tab, "Downtown")
  draw_line(tab, 0)
  tab.click("Web")
  tab.press("escape")
  for (key, tool) in [("e", "Erase"), ("d", "Draw"), ("c", "Crowd"), ("l", "Look")] {
    tab.press(key)
    expect chosen(tab) == "Harbor" and pressed(tab) == [tool, "Play"] and tab.is_focused("Web")
  }

  tab.press("p")
  expect chosen(tab) == "Harbor" and pressed(tab) == ["Look", "Pause"]
  tab.press("ctrl+z")
  expect saved_size(tab, "Harbor") == 70

  pick(tab, "Rename")
  tab.type("Name", "Cedar")
  expect tab.value("Name") == "Cedar" and chosen(tab) == "Harbor"
  expect pressed(tab) == ["Look", "Pause"]
}

test "E picks the eraser straight after a web is chosen, by the mouse or by the keys" {
  set_time_limit(300s)
  tab = open_harbor()
  add_design(tab, "Downtown")
  keys = each("", "up", "space up enter", "enter d enter")
  if keys.is_empty() { tab.type("Web", "Downtown") } else { tab.focus("Web") }
  for key in keys.words() { tab.press(key) }
  expect chosen(tab) == "Downtown"

  tab.press("e")
  expect chosen(tab) == "Downtown" and pressed(tab) == ["Erase", "Play"]
}
