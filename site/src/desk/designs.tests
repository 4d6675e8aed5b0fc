import test_tabs { BrowserTab, css, role }
import ../map/samples { grid_plan }
import ../pages {
  chosen, draw_grid, draw_line, menu, open_harbor, open_page, pick, rename_to, saved_plan,
  saved_size, toasts,
}

with test_tabs

test "a design can be renamed, but not to a name that's empty, too long or in the menu" {
  set_time_limit(300s)
  tab = open_page()
  draw_grid(tab)
  rename_to(tab, "  Harbor ")
  expect menu(tab) == ["Harbor"] and chosen(tab) == "Harbor" and tab.is_enabled("Undo")

  for (name, problem) in [
    ("Eddies", "There's already a web called “Eddies”."),
    ("", "A name has 1 to 40 characters."),
    ("a".repeat(41)[..], "A name has 1 to 40 characters."),
  ] {
    rename_to(tab, name)
    expect tab.texts(css("dialog [role=alert]")) == [problem]
    tab.click("Cancel")
  }

  tab.reload()
  expect menu(tab) == ["Harbor"] and chosen(tab) == "Harbor" and tab.browser_messages() == []
  expect saved_size(tab, "Harbor") == 70 and tab.is_disabled("Undo")

  rename_to(tab, "HARBOR")
  expect menu(tab) == ["HARBOR"]
}

test "a design can be renamed with the keys alone" {
  set_time_limit(300s)
  tab = open_harbor()
  tab.press_in("Rename, duplicate or delete", "enter")
  tab.press("enter")
  expect tab.is_focused("Name")

  // These are shortcuts anywhere else.
  tab.type("Name", "depl[")
  tab.press("enter")
  expect chosen(tab) == "depl[" and tab.texts(css(".toolbar [aria-pressed=true]"))[0] == "Look"
}

test "a design keeps its old name on the shelf until the new one has been saved" {
  set_time_limit(300s)
  tab = open_harbor()
  tab.set_storage_full(true)
  rename_to(tab, "Port")
  expect menu(tab) == ["Port"] and tab.count(css(".unsaved")) == 1
  expect saved_plan(tab, "Harbor") == grid_plan()

  tab.set_storage_full(false)
  draw_line(tab, 0)
  expect menu(tab) == ["Port"] and saved_size(tab, "Port") == 71
}

test "deleting a design asks, opens Eddies and leaves the others" {
  set_time_limit(300s)
  tab = open_harbor()
  tab.type("Web", "Blank")
  draw_line(tab, 0)
  expect menu(tab) == ["Harbor", "My web 1"] and saved_size(tab, "My web 1") == 1

  pick(tab, "Delete")
  tab.click("Keep it")
  expect chosen(tab) == "My web 1" and saved_size(tab, "My web 1") == 1

  pick(tab, "Delete")
  tab.click(role(:button, "Delete"))
  expect chosen(tab) == "Eddies" and menu(tab) == ["Harbor"]
  expect saved_plan(tab, "Harbor") == grid_plan()

  tab.click("Rename, duplicate or delete")
  expect tab.is_disabled("Rename") and tab.is_disabled("Delete")
}

test "a damaged design can be deleted" {
  set_time_limit(300s)
  tab = open_harbor()
  tab.store(:unsent, "design/Wreck", "AAAA")
  tab.type("Web", "Wreck")
  tab.click("Delete it")
  tab.click(role(:button, "Delete"))
  expect menu(tab) == ["Harbor"]
}

test "renaming or deleting a design leaves what another tab has made of it" {
  set_time_limit(300s)
  first = open_harbor()
  second = open_page()
  draw_line(first, 0)
  if each(false, true) {
    rename_to(second, "Port")
    expect menu(second) == ["Harbor", "Port"] and saved_size(second, "Port") == 70
  } else {
    pick(second, "Delete")
    second.click(role(:button, "Delete"))
    expect menu(second) == ["Harbor"] and chosen(second) == "Eddies"
  }

  expect saved_size(first, "Harbor") == 71
    and second.has_text(css(".toast"), "other tab has changed")
}

test "a duplicate is drawn on without changing the original" {
  set_time_limit(300s)
  tab = open_harbor()
  pick(tab, "Duplicate")
  draw_line(tab, 0)
  pick(tab, "Duplicate")
  expect chosen(tab) == "Harbor 2"
  expect menu(tab).map(name => saved_size(tab, name)) == [70, 71, 71]
}

// Duplicates Eddies and then Blank, with no designs to begin with.
fn duplicate_ready_made_webs() -> BrowserTab {
  tab = open_page()
  pick(tab, "Duplicate")
  expect chosen(tab) == "Eddies 1" and saved_size(tab, "Eddies 1") == 330
  expect tab.is_disabled("Undo")

  tab.type("Web", "Blank")
  pick(tab, "Duplicate")
  expect chosen(tab) == "My web 1" and saved_size(tab, "My web 1") == 0
  tab
}

test "a duplicate of a ready-made web is a design with no steps, even if it's empty" {
  set_time_limit(300s)
  tab = duplicate_ready_made_webs()
  tab.reload()
  expect chosen(tab) == "My web 1" and tab.attribute("Draw", "aria-pressed") == "true"
  expect menu(tab) == ["Eddies 1", "My web 1"]
}

test "choosing a design that another tab has deleted says so, and opens Eddies" {
  set_time_limit(300s)
  tab = duplicate_ready_made_webs()
  tab.type("Web", "Cobweb")
  tab.store(:unsent, "design/Eddies 1", none, is_heard: false)
  tab.type("Web", "Eddies 1")
  expect toasts(tab) == ["“Eddies 1” has been deleted in another tab."]
  expect chosen(tab) == "Eddies" and menu(tab) == ["My web 1"]
}
