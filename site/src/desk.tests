import shading { vec2 }
import test_tabs { BrowserTab, css, role }
import ./map/samples { grid_plan, small_grid }
import ./pages {
  chosen, draw_grid, draw_line, menu, open_harbor, open_page, pick, press_keys, rename_to,
  saved_plan, saved_size, spot_of, still_view, toasts, use_tool,
}

with test_tabs

// Presses a button for as long as it's enabled, and returns how many times that was.
fn exhaust(tab: BrowserTab, button: Str) -> Int {
  var presses = 0
  while tab.is_enabled(button) {
    tab.click(button)
    presses += 1
  }

  presses
}

test "each stroke and each drag of the eraser is one step, unless it changed nothing" {
  set_time_limit(300s)
  tab = open_page()
  expect tab.is_disabled("Undo") and tab.is_disabled("Redo")
  draw_grid(tab)
  use_tool(tab, "Erase", small_grid().flat_map(line => line))
  use_tool(tab, "Draw", [vec2(100, 100)])
  use_tool(tab, "Erase", [vec2(100, 100), vec2(300, 100)])
  expect exhaust(tab, "Undo") == 11

  for _ in 0..3 { tab.click("Redo") }
  draw_line(tab, 0)
  expect tab.is_disabled("Redo") and exhaust(tab, "Undo") == 4
}

test "the keys undo and redo, wherever the focus is" {
  set_time_limit(300s)
  tab = open_page()
  use_tool(tab, "Draw", [vec2(-500, -100), vec2(500, 150)])
  for target in [css("canvas"), "Web", "Patience", "8 pods", "Erase"] {
    tab.press_in(target, "ctrl+z")
    expect tab.is_disabled("Undo") and tab.is_enabled("Redo")
    tab.press_in(target, "ctrl+shift+z")
    expect tab.is_enabled("Undo") and tab.is_disabled("Redo")
  }

  // A line that's drawn or erased from the keyboard is a step too.
  tab.type("Web", "Blank")
  press_keys(tab, "enter right enter")
  tab.click("Erase")
  press_keys(tab, "enter down enter")
  expect exhaust(tab, "Undo") == 2
}

test "Undo in the middle of a drag takes back the drag so far, and Redo there saves it" {
  set_time_limit(300s)
  tab = open_harbor()
  draw_line(tab, 0)
  tab.click("Undo")
  tab.click("Erase")
  spot = spot_of(vec2(100, -140), still_view)
  tab.finger_down(css("canvas"), F64(spot.x), F64(spot.y))
  tab.finger_move(css("canvas"), F64(spot.x) + 20, F64(spot.y))
  if each(false, true) {
    tab.press("ctrl+z")
    expect saved_size(tab, "Harbor") == 70 and tab.is_disabled("Undo")
  }

  // The drag has taken the line's place as the step to redo.
  tab.press("ctrl+shift+z")
  expect saved_size(tab, "Harbor") == 69 and tab.is_disabled("Redo")
  tab.finger_up()
  expect exhaust(tab, "Undo") == 1
}

test "a drag of the eraser that's cut short is still a step" {
  set_time_limit(300s)
  tab = open_page()
  tab.click("Erase")
  tab.finger_down(css("canvas"), 900, 500)
  tab.finger_move(css("canvas"), 1300, 900)
  expect tab.is_disabled("Undo")
  tab.cancel_touch()
  expect tab.is_enabled("Undo")
}

test "the first step on a ready-made web makes a design, which is saved after every change" {
  set_time_limit(300s)
  tab = open_page()
  use_tool(tab, "Draw", [vec2(100, 100)])
  expect chosen(tab) == "Eddies" and menu(tab) == []

  use_tool(tab, "Draw", [vec2(-500, -100), vec2(500, 150)])
  expect chosen(tab) == "Eddies 1" and saved_size(tab, "Eddies 1") == 336
  tab.click("Undo")
  expect saved_plan(tab, "Eddies 1").guideways == Layout.eddies.build().guideways()
  tab.click("Redo")
  expect saved_size(tab, "Eddies 1") == 336

  // Eddies itself hasn't changed, and nothing asks.
  tab.type("Web", "Eddies")
  expect tab.is_disabled("Undo")
  use_tool(tab, "Erase", [vec2(0, 100), vec2(0, -100)])
  expect menu(tab) == ["Eddies 1", "Eddies 2"] and saved_size(tab, "Eddies 2") < 330
  expect saved_size(tab, "Eddies 1") == 336
}

test "the page opens on the web that was last in use, and nothing asks" {
  set_time_limit(300s)
  tab = open_page()
  draw_grid(tab)
  grid = saved_plan(tab, "My web 1")
  expect grid.guideways.size == 70

  tab.reload()
  expect chosen(tab) == "My web 1" and tab.is_disabled("Undo") and tab.browser_messages() == []
  draw_line(tab, 0)
  tab.click("Undo")
  expect saved_plan(tab, "My web 1") == grid and menu(tab) == ["My web 1"]

  tab.type("Web", "Cobweb")
  expect chosen(open_page()) == "Cobweb"
}

test "a reload keeps to its own tab's web, whichever tab was used last" {
  set_time_limit(300s)
  first = open_harbor()
  second = open_page()
  second.type("Web", "Cobweb")
  for tab in each([first, second, first], [second, second, first]) { tab.reload() }
  expect chosen(first) == "Harbor" and chosen(second) == "Cobweb"
}

test "a change to a design that another tab has changed is saved under a new name" {
  set_time_limit(300s)
  first = open_harbor()
  second = open_page()
  draw_line(first, 0)
  draw_line(second, 300)
  expect toasts(first) == [] and menu(first) == ["Harbor", "Harbor 1"]
  expect toasts(second)
    == ["Another tab has changed or deleted “Harbor”, so this has been saved as “Harbor 1”."]

  for tab in [first, second] { tab.reload() }
  expect chosen(first) == "Harbor" and chosen(second) == "Harbor 1"
  for (name, x) in [("Harbor", F32(0)), ("Harbor 1", 300)] {
    guideways = saved_plan(first, name).guideways
    added = guideways.difference(grid_plan().guideways).keys()
    expect guideways.size == 71 and added.size == 1 and (added[0].from.place().x - x).abs() < 1
  }
}

test "so is a change to one that another tab has deleted, even if this tab didn't hear of it" {
  set_time_limit(300s)
  tab = open_harbor()
  tab.store(:unsent, "design/Harbor", none, is_heard: each(false, true))
  draw_line(tab, 0)
  expect menu(tab) == ["Harbor 1"] and saved_size(tab, "Harbor 1") == 71 and toasts(tab).size == 1
}

test "while saving fails, the page says so, and asks before it changes webs or is left" {
  set_time_limit(300s)
  (question, warning) = ("Throw away your changes?", css(".unsaved"))
  tab = open_harbor()
  tab.set_storage_full(true)
  draw_line(tab, 0)
  expect tab.has_text(warning, "This isn't saved") and saved_plan(tab, "Harbor") == grid_plan()

  tab.type("Web", "Cobweb")
  expect tab.is_visible(question)
  tab.click("Keep them")
  expect chosen(tab) == "Harbor" and tab.is_enabled("Undo")

  // The next save has all that's been drawn.
  tab.set_storage_full(false)
  draw_line(tab, 300)
  expect tab.count(warning) == 0 and saved_size(tab, "Harbor") == 72
  tab.type("Web", "Blank")
  expect chosen(tab) == "Blank" and not tab.is_visible(question)

  tab.set_storage_full(true)
  draw_line(tab, 0)
  expect chosen(tab) == "My web 1" and tab.count(warning) == 1
  tab.type("Web", "Harbor")
  tab.click("Throw away")
  expect menu(tab) == ["Harbor"] and tab.count(warning) == 0

  draw_line(tab, -300)
  tab.reload()
  expect tab.browser_messages() == ["Leave site?"]
}

test "a damaged design is refused, and the others are unharmed" {
  set_time_limit(300s)
  tab = open_harbor()
  tab.type("Web", "Blank")
  draw_line(tab, 0)
  text = tab.stored(:unsent, "design/My web 1") else panic("it isn't saved")
  tab.store(:unsent, "design/My web 1", each(text[..text.size - 10], "", "\{}"))
  if each(false, true) {
    tab.reload()
  } else {
    for name in ["Harbor", "My web 1"] { tab.type("Web", name) }
  }

  expect tab.has_text(css(".toast"), "“My web 1” can't be opened.") and chosen(tab) == "Eddies"
  expect menu(tab) == ["Harbor", "My web 1"] and saved_plan(tab, "Harbor") == grid_plan()
}

test "a design can be renamed, but not to a name that's empty, too long or in the menu" {
  set_time_limit(300s)
  tab = open_page()
  draw_grid(tab)
  rename_to(tab, "  Harbor ")
  expect menu(tab) == ["Harbor"] and chosen(tab) == "Harbor" and tab.is_enabled("Undo")

  for (name, problem) in [
    ("Eddies", "There's already a web called “Eddies”."),
    ("", "A name has 1 to 40 characters."),
    ("a".repeat(41)[..], "A name has 1 to 40 characters."),
  ] {
    rename_to(tab, name)
    expect tab.texts(css("dialog [role=alert]")) == [problem]
    tab.click("Cancel")
  }

  tab.reload()
  expect menu(tab) == ["Harbor"] and chosen(tab) == "Harbor" and tab.browser_messages() == []
  expect saved_size(tab, "Harbor") == 70 and tab.is_disabled("Undo")

  rename_to(tab, "HARBOR")
  expect menu(tab) == ["HARBOR"]
}

test "deleting a design asks, opens Eddies and leaves the others" {
  set_time_limit(300s)
  tab = open_harbor()
  tab.type("Web", "Blank")
  draw_line(tab, 0)
  expect menu(tab) == ["Harbor", "My web 1"] and saved_size(tab, "My web 1") == 1

  pick(tab, "Delete")
  tab.click("Keep it")
  expect chosen(tab) == "My web 1" and saved_size(tab, "My web 1") == 1

  pick(tab, "Delete")
  tab.click(role(:button, "Delete"))
  expect chosen(tab) == "Eddies" and menu(tab) == ["Harbor"]
  expect saved_plan(tab, "Harbor") == grid_plan()

  tab.click("Rename, duplicate or delete")
  expect tab.is_disabled("Rename") and tab.is_disabled("Delete")
}

test "a duplicate is drawn on without changing the original" {
  set_time_limit(300s)
  tab = open_harbor()
  pick(tab, "Duplicate")
  draw_line(tab, 0)
  pick(tab, "Duplicate")
  expect chosen(tab) == "Harbor 2"
  expect menu(tab).map(name => saved_size(tab, name)) == [70, 71, 71]
}

// Duplicates Eddies and then Blank, with no designs to begin with.
fn duplicate_ready_made_webs() -> BrowserTab {
  tab = open_page()
  pick(tab, "Duplicate")
  expect chosen(tab) == "Eddies 1" and saved_size(tab, "Eddies 1") == 330
  expect tab.is_disabled("Undo")

  tab.type("Web", "Blank")
  pick(tab, "Duplicate")
  expect chosen(tab) == "My web 1" and saved_size(tab, "My web 1") == 0
  tab
}

test "a duplicate of a ready-made web is a design with no steps, even if it's empty" {
  set_time_limit(300s)
  tab = duplicate_ready_made_webs()
  tab.reload()
  expect chosen(tab) == "My web 1" and tab.attribute("Draw", "aria-pressed") == "true"
  expect menu(tab) == ["Eddies 1", "My web 1"]
}

test "choosing a design that another tab has deleted says so, and opens Eddies" {
  set_time_limit(300s)
  tab = duplicate_ready_made_webs()
  tab.type("Web", "Cobweb")
  tab.store(:unsent, "design/Eddies 1", none, is_heard: false)
  tab.type("Web", "Eddies 1")
  expect toasts(tab) == ["“Eddies 1” has been deleted in another tab."]
  expect chosen(tab) == "Eddies" and menu(tab) == ["My web 1"]
}

test "renaming or deleting a design leaves what another tab has made of it" {
  set_time_limit(300s)
  first = open_harbor()
  second = open_page()
  draw_line(first, 0)
  if each(false, true) {
    rename_to(second, "Port")
    expect menu(second) == ["Harbor", "Port"] and saved_size(second, "Port") == 70
  } else {
    pick(second, "Delete")
    second.click(role(:button, "Delete"))
    expect menu(second) == ["Harbor"] and chosen(second) == "Eddies"
  }

  expect saved_size(first, "Harbor") == 71
    and second.has_text(css(".toast"), "other tab has changed")
}

test "a design keeps its old name on the shelf until the new one has been saved" {
  set_time_limit(300s)
  tab = open_harbor()
  tab.set_storage_full(true)
  rename_to(tab, "Port")
  expect menu(tab) == ["Port"] and tab.count(css(".unsaved")) == 1
  expect saved_plan(tab, "Harbor") == grid_plan()

  tab.set_storage_full(false)
  draw_line(tab, 0)
  expect menu(tab) == ["Port"] and saved_size(tab, "Port") == 71
}

test "a damaged design can be deleted" {
  set_time_limit(300s)
  tab = open_harbor()
  tab.store(:unsent, "design/Wreck", "AAAA")
  tab.type("Web", "Wreck")
  tab.click("Delete it")
  tab.click(role(:button, "Delete"))
  expect menu(tab) == ["Harbor"]
}

test "a design can be renamed with the keys alone" {
  set_time_limit(300s)
  tab = open_harbor()
  tab.press_in("Rename, duplicate or delete", "enter")
  tab.press("enter")
  expect tab.is_focused("Name")

  // These are shortcuts anywhere else.
  tab.type("Name", "depl[")
  tab.press("enter")
  expect chosen(tab) == "depl[" and tab.texts(css(".toolbar [aria-pressed=true]"))[0] == "Look"
}
