import test_tabs { BrowserTab, css }
import ../keep/packing { Parcel, pack_link }
import ../map/samples { grid_plan, rungs, straight }
import ../pages {
  chosen, chosen_limit, draw_grid, draw_line, harbor_link, menu, open_harbor, open_page, pick,
  rename_to, saved_plan, saved_size, toasts,
}

with test_tabs

// The address that "Copy link" gives, from its path on.
fn copy_link(tab: BrowserTab) -> Text {
  tab.click("Copy link")
  link = tab.copied() else panic("nothing was copied")
  (site, some(fragment)) = link.cut('#') else panic("it holds nothing")
  expect site.starts_with("http") and site.ends_with("/")
  "/#{fragment}"
}

fn contents(address: Str) -> Parcel { Parcel.unpack(address[2..]) else panic("it's damaged") }

test "a link opens the same web at the same patience, in a browser with nothing saved" {
  set_time_limit(300s)
  tab = open_harbor()
  tab.type("Patience", "6")
  link = copy_link(tab)
  expect link == harbor_link() and tab.has_text(css(".toast"), "Link copied.")

  other = open_page(link, browser: "other")
  expect chosen(other) == "Harbor (link)" and menu(other) == [] and other.is_disabled("Undo")
  expect other.texts(css(".dial strong")) == ["4 s"] and copy_link(other) == link

  other.reload()
  expect chosen(other) == "Harbor (link)"
  pick(other, "Duplicate")
  other.reload()
  expect chosen(other) == "Harbor" and saved_plan(other, "Harbor") == grid_plan()
}

test "a link holds the longest train, and a design doesn't" {
  set_time_limit(300s)
  tab = open_page()
  tab.click("16 pods")
  tab.type("Patience", "6")
  draw_grid(tab)

  other = open_page(copy_link(tab), browser: "other")
  expect chosen_limit(other) == ["16"] and other.texts(css(".dial strong")) == ["4 s"]
  pick(other, "Duplicate")
  other.reload()
  expect chosen(other) == "My web 1" and saved_size(other, "My web 1") == 70
  expect chosen_limit(other) == ["160"] and other.texts(css(".dial strong")) == ["20 s"]
}

test "a link from before the longest train could be chosen sets it to 160" {
  tab = open_page()
  tab.click("4 pods")
  tab.visit("/#AQB4AAZIYXJib3LCyAAAAAAAAELIAABCSAAAPwAAAJNxkgE")
  expect chosen(tab) == "Harbor (link)" and chosen_limit(tab) == ["160"]
}

test "a link replaces no design, and is numbered at the first step if its name is taken" {
  set_time_limit(300s)
  var tab = open_page()
  tab.type("Web", "Blank")
  draw_line(tab, 0)
  rename_to(tab, "Harbor")
  own = saved_plan(tab, "Harbor")

  // It's opened in a new tab, or pasted into this one, and either way it runs.
  tab.click("Pause")
  if each(false, true) { tab = open_page(harbor_link()) } else { tab.visit(harbor_link()) }
  expect chosen(tab) == "Harbor (link)" and menu(tab) == ["Harbor"]
  expect tab.attribute("Play", "aria-pressed") == "true"
  draw_line(tab, 300)
  expect chosen(tab) == "Harbor 1" and tab.address() == "/"

  tab.reload()
  expect chosen(tab) == "Harbor 1" and saved_size(tab, "Harbor 1") == 71
  expect saved_plan(tab, "Harbor") == own
}

test "a ready-made web and an odd name survive being linked, opened and linked again ten times" {
  set_time_limit(300s)
  (tab, name) = (open_harbor(), each("Eddies", "Łódź <b>&#"))
  if name == "Eddies" { tab.type("Web", name) } else { rename_to(tab, name) }
  first = copy_link(tab)
  expect contents(first).name == name
  expect contents(first).plan.guideways.size == if name == "Eddies" { 330 } else { 70 }

  for _ in 0..10 {
    link = copy_link(tab)
    tab.type("Web", "Blank")
    tab.visit(link)
    expect chosen(tab) == "{name} (link)" and copy_link(tab) == first
  }
}

test "a link that's damaged or breaks a rule is refused, and the designs are as they were" {
  set_time_limit(600s)
  (link, across) = (harbor_link(), straight(-100, 0, 100, 0))
  middle = link.size / 2
  tab = open_harbor()
  refused: List<Text> = [
    link[..link.size - 10],
    "{link[..middle]}{if link[middle] == 'A' { "B" } else { "A" }}{link[middle + 1..]}",
    "/#{pack_link("Harbor", 120, 160, rungs(2001))}",
    "/#{pack_link("Harbor", 120, 160, [across, straight(110, 0, 300, 0)])}",
    "/#{pack_link("Harbor", 120, 160, [across, straight(0, -100, 0, 100)])}",
    "/#{pack_link("Harbor", 121, 160, [across])}",
    "/#{pack_link("Harbor", 121, 16, [across])}",
    "/#{pack_link("Harbor", 120, 0, [across])}",
    "/#{pack_link("Harbor", 120, 17, [across])}",
  ]

  for address in refused {
    opened = open_page(address)
    expect toasts(opened)
      == ["This link can't be opened. It's damaged, or breaks the rules for a web."]
    expect chosen(opened) == "Eddies" and opened.texts(css(".dial strong")) == ["20 s"]
    expect chosen_limit(opened) == ["160"]
    expect menu(opened) == ["Harbor"] and saved_plan(opened, "Harbor") == grid_plan()
    opened.close()
  }

  tab.visit(refused[0])
  expect chosen(tab) == "Eddies" and toasts(tab).size == 1
}

test "with the storage full, a stroke is built, linked and undone, and another link asks first" {
  set_time_limit(300s)
  tab = open_harbor()
  tab.set_storage_full(true)
  draw_line(tab, 0)
  expect contents(copy_link(tab)).plan.guideways.size == 71

  tab.click("8 pods")
  tab.visit(harbor_link())
  tab.click("Keep them")
  expect chosen(tab) == "Harbor" and tab.address() == "/" and chosen_limit(tab) == ["8"]
  tab.click("Undo")
  expect contents(copy_link(tab)).plan == grid_plan()
}
