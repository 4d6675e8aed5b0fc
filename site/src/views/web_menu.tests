import test_tabs { BrowserTab, css }
import ../keep/packing
import ../map/samples { grid_plan }
import ../pages { chosen, draw_line, open_harbor, pick, saved_size }

with test_tabs

const tool_keys = [("e", "Erase"), ("d", "Draw"), ("c", "Crowd"), ("l", "Look")]

// The tool and the pace.
fn pressed(tab: BrowserTab) -> List<Text> {
  ["Tool", "Pace"].map(group => tab.name_of(css("[aria-label={group}] [aria-pressed=true]")))
}

fn add_design(tab: BrowserTab, name: Str) {
  tab.store(:unsent, "design/{name}", packing.pack(grid_plan()))
}

test "the keys pick tools after the Web menu has been opened and closed, and the steps are kept" {
  set_time_limit(300s)
  tab = open_harbor()
  add_design(tab, "Downtown")
  draw_line(tab, 0)
  tab.click("Web")
  tab.press("escape")
  for (key, tool) in tool_keys {
    tab.press(key)
    expect chosen(tab) == "Harbor" and pressed(tab) == [tool, "Play"] and tab.is_focused("Web")
  }

  tab.press("p")
  expect chosen(tab) == "Harbor" and pressed(tab) == ["Look", "Pause"]
  tab.press("ctrl+z")
  expect saved_size(tab, "Harbor") == 70

  pick(tab, "Rename")
  tab.type("Name", "Cedar")
  expect tab.value("Name") == "Cedar" and chosen(tab) == "Harbor"
  expect pressed(tab) == ["Look", "Pause"]
}

test "E picks the eraser straight after a web is chosen, by the mouse or by the keys" {
  set_time_limit(300s)
  tab = open_harbor()
  add_design(tab, "Downtown")
  keys = each("", "up", "space up enter", "enter d enter")
  if keys.is_empty() { tab.type("Web", "Downtown") } else { tab.focus("Web") }
  for key in keys.words() { tab.press(key) }
  expect chosen(tab) == "Downtown"

  tab.press("e")
  expect chosen(tab) == "Downtown" and pressed(tab) == ["Erase", "Play"]
}

test "whichever control has the focus, each key in the help does its job" {
  set_time_limit(600s)
  tab = open_harbor()
  draw_line(tab, 0)
  tab.focus(css("canvas"))
  var controls = List<Text>()
  while controls.last() != "How it works" {
    controls.push(tab.name_of(css(":focus")))
    for (key, tool) in tool_keys {
      tab.press(key)
      expect pressed(tab) == [tool, "Play"]
    }

    for (key, pace, dial) in [
      ("p", "Pause", "20 s"), ("[", "Pause", "15 s"), ("p", "Play", "15 s"),
    ] {
      tab.press(key)
      expect pressed(tab)[1] == pace and tab.texts(css(".dial strong")) == [dial]
    }

    for key in ["]", "?"] { tab.press(key) }
    expect tab.is_visible("Pause or play") and tab.texts(css(".dial strong")) == ["20 s"]
    tab.click("Close")
    expect chosen(tab) == "Harbor" and tab.is_enabled("Undo")
    tab.press("tab")
  }

  expect controls.has("Patience") and controls.has("Web")
}

test "no character changes the web while the menu is closed, whatever the designs are called" {
  set_time_limit(600s)
  tab = open_harbor()
  characters = List.filled_by(94, k => "{Char(u8(33 + k))}").filter(it => it != "?") + ["é", "ж"]
  for character in characters { add_design(tab, "{character} line") }
  for character in characters {
    // A list forgets what's been typed in it when it loses the focus.
    tab.focus(css("canvas"))
    tab.press_in("Web", character)
    expect tab.value("Web") == "design/Harbor"
  }
}
