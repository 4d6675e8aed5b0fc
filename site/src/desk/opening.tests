import test_tabs { css }
import ../map/samples { grid_plan }
import ../pages { chosen, draw_grid, draw_line, menu, open_harbor, open_page, saved_plan }

with test_tabs

test "the page opens on the web that was last in use, and nothing asks" {
  set_time_limit(300s)
  tab = open_page()
  draw_grid(tab)
  grid = saved_plan(tab, "My web 1")
  expect grid.guideways.size == 70

  tab.reload()
  expect chosen(tab) == "My web 1" and tab.is_disabled("Undo") and tab.browser_messages() == []
  draw_line(tab, 0)
  tab.click("Undo")
  expect saved_plan(tab, "My web 1") == grid and menu(tab) == ["My web 1"]

  tab.type("Web", "Cobweb")
  expect chosen(open_page()) == "Cobweb"
}

test "a reload keeps to its own tab's web, whichever tab was used last" {
  set_time_limit(300s)
  first = open_harbor()
  second = open_page()
  second.type("Web", "Cobweb")
  for tab in each([first, second, first], [second, second, first]) { tab.reload() }
  expect chosen(first) == "Harbor" and chosen(second) == "Cobweb"
}

test "a damaged design is refused, and the others are unharmed" {
  set_time_limit(300s)
  tab = open_harbor()
  tab.type("Web", "Blank")
  draw_line(tab, 0)
  text = tab.stored(:unsent, "design/My web 1") else panic("it isn't saved")
  tab.store(:unsent, "design/My web 1", each(text[..text.size - 10], "", "\{}"))
  if each(false, true) {
    tab.reload()
  } else {
    for name in ["Harbor", "My web 1"] { tab.type("Web", name) }
  }

  expect tab.has_text(css(".toast"), "“My web 1” can't be opened.") and chosen(tab) == "Eddies"
  expect menu(tab) == ["Harbor", "My web 1"] and saved_plan(tab, "Harbor") == grid_plan()
}
