import shading { vec2 }
import test_tabs { css }
import ../map/samples { grid_plan }
import ../pages {
  chosen, draw_line, menu, open_harbor, open_page, saved_plan, saved_size, toasts, use_tool,
}

with test_tabs

test "the first step on a ready-made web makes a design, which is saved after every change" {
  set_time_limit(300s)
  tab = open_page()
  use_tool(tab, "Draw", [vec2(100, 100)])
  expect chosen(tab) == "Eddies" and menu(tab) == []

  use_tool(tab, "Draw", [vec2(-500, -100), vec2(500, 150)])
  expect chosen(tab) == "Eddies 1" and saved_size(tab, "Eddies 1") == 336
  tab.click("Undo")
  expect saved_plan(tab, "Eddies 1").guideways == Layout.eddies.build().guideways()
  tab.click("Redo")
  expect saved_size(tab, "Eddies 1") == 336

  // Eddies itself hasn't changed, and nothing asks.
  tab.type("Web", "Eddies")
  expect tab.is_disabled("Undo")
  use_tool(tab, "Erase", [vec2(0, 100), vec2(0, -100)])
  expect menu(tab) == ["Eddies 1", "Eddies 2"] and saved_size(tab, "Eddies 2") < 330
  expect saved_size(tab, "Eddies 1") == 336
}

test "a change to a design that another tab has changed is saved under a new name" {
  set_time_limit(300s)
  first = open_harbor()
  second = open_page()
  draw_line(first, 0)
  draw_line(second, 300)
  expect toasts(first) == [] and menu(first) == ["Harbor", "Harbor 1"]
  expect toasts(second)
    == ["Another tab has changed or deleted “Harbor”, so this has been saved as “Harbor 1”."]

  for tab in [first, second] { tab.reload() }
  expect chosen(first) == "Harbor" and chosen(second) == "Harbor 1"
  for (name, x) in [("Harbor", F32(0)), ("Harbor 1", 300)] {
    guideways = saved_plan(first, name).guideways
    added = guideways.difference(grid_plan().guideways).keys()
    expect guideways.size == 71 and added.size == 1 and (added[0].from.place().x - x).abs() < 1
  }
}

test "so is a change to one that another tab has deleted, even if this tab didn't hear of it" {
  set_time_limit(300s)
  tab = open_harbor()
  tab.store(:unsent, "design/Harbor", none, is_heard: each(false, true))
  draw_line(tab, 0)
  expect menu(tab) == ["Harbor 1"] and saved_size(tab, "Harbor 1") == 71 and toasts(tab).size == 1
}

test "while saving fails, the page says so, and asks before it changes webs or is left" {
  set_time_limit(300s)
  (question, warning) = ("Throw away your changes?", css(".unsaved"))
  tab = open_harbor()
  tab.set_storage_full(true)
  draw_line(tab, 0)
  expect tab.has_text(warning, "This isn't saved") and saved_plan(tab, "Harbor") == grid_plan()

  tab.type("Web", "Cobweb")
  expect tab.is_visible(question)
  tab.click("Keep them")
  expect chosen(tab) == "Harbor" and tab.is_enabled("Undo")

  // The next save has all that's been drawn.
  tab.set_storage_full(false)
  draw_line(tab, 300)
  expect tab.count(warning) == 0 and saved_size(tab, "Harbor") == 72
  tab.type("Web", "Blank")
  expect chosen(tab) == "Blank" and not tab.is_visible(question)

  tab.set_storage_full(true)
  draw_line(tab, 0)
  expect chosen(tab) == "My web 1" and tab.count(warning) == 1
  tab.type("Web", "Harbor")
  tab.click("Throw away")
  expect menu(tab) == ["Harbor"] and tab.count(warning) == 0

  draw_line(tab, -300)
  tab.reload()
  expect tab.browser_messages() == ["Leave site?"]
}
