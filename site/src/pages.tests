// Works the page in a browser that has no GPU. The world doesn't run there, so that's quick.
import shading { Vec2, vec2 }
import test_tabs { BrowserTab, css, open_blank_tab }
import ./camera { Camera }
import ./keep/packing
import ./map/plan { Plan }
import ./map/samples { grid_plan, small_grid }

// With no frames, the page keeps this view whatever is opened.
const view = Camera { window: vec2(2200, 1400) }

pub fn open_page(address: Str = "/", browser: Str = "tab") -> BrowserTab {
  tab = open_blank_tab(browser: browser)
  tab.resize(2200, 1400)
  tab.visit(address)
  tab
}

// Where a place in the world is in the window.
pub fn spot_of(place: Vec2) -> (F64, F64) {
  spot = place * view.zoom + view.window / 2
  (F64(spot.x), F64(spot.y))
}

pub fn point_at(tab: BrowserTab, place: Vec2) {
  (x, y) = spot_of(place)
  tab.point_at(css("canvas"), x, y)
}

pub fn drag(tab: BrowserTab, tool: Str, places: [Vec2]) {
  tab.click(tool)
  for k, place in places {
    point_at(tab, place)
    if k == 0 { tab.pointer_down() }
  }

  tab.pointer_up()
}

// Draws a short line, clear of the grid.
pub fn draw_line(tab: BrowserTab, x: F32) {
  drag(tab, "Draw", [vec2(x, -430), vec2(x + 100, -430)])
}

pub fn draw_grid(tab: BrowserTab) {
  tab.type("Web", "Blank")
  for line in small_grid() { drag(tab, "Draw", line) }
}

pub fn menu(tab: BrowserTab) -> List<Text> { tab.texts(css("optgroup option")) }

pub fn chosen(tab: BrowserTab) -> Text { tab.texts(css("option:checked"))[0] }

pub fn chosen_limit(tab: BrowserTab) -> List<Text> { tab.texts(css(".limit [aria-pressed=true]")) }

pub fn toasts(tab: BrowserTab) -> List<Text> {
  tab.texts(css(".toast")).map(text => text.replace(" ×", ""))
}

pub fn saved_plan(tab: BrowserTab, name: Str) -> Plan {
  text = tab.stored(:unsent, "design/{name}") else panic("it isn't saved")
  packing.unpack(text) else panic("it's damaged")
}

pub fn saved_size(tab: BrowserTab, name: Str) -> Int { saved_plan(tab, name).guideways.size }

// Saves the grid as Harbor, as if on an earlier visit.
pub fn open_harbor() -> BrowserTab {
  tab = open_page()
  tab.store(:unsent, "design/Harbor", packing.pack(grid_plan()))
  tab.type("Web", "Harbor")
  tab
}

pub fn pick(tab: BrowserTab, item: Str) {
  tab.click("Rename, duplicate or delete")
  tab.click(item)
}

pub fn rename_to(tab: BrowserTab, name: Str) {
  pick(tab, "Rename")
  tab.type("Name", name)
  tab.click("Save")
}
