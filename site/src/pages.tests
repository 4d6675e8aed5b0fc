// Opens the page, works it and reads it, for all of the page's tests. A place is in the world, in
// cells, and a spot is in the window, in pixels.
import shading { Vec2, vec2 }
import test_tabs { BrowserTab, css, open_blank_tab, wait }
import ./camera { Camera }
import ./keep/packing { Parcel }
import ./map/plan { Plan }
import ./map/samples { grid_plan, small_grid }

// The view that `open_page` has. With no frames, the page keeps it whatever is opened.
pub const still_view = Camera { window: vec2(2200, 1400) }

// The view of Eddies that `open_with_gpu` starts with.
pub const first_view = Camera { window: vec2(900, 600) }

// This browser has no GPU. The world doesn't run there, so that's quick.
pub fn open_page(address: Str = "/", browser: Str = "tab") -> BrowserTab {
  tab = open_blank_tab(browser: browser)
  tab.resize(2200, 1400)
  tab.visit(address)
  tab
}

// The world runs in this one. Drawing is slow without a real GPU, so it's off until `draw_frame`.
pub fn open_with_gpu(
  address: Str = "/",
  width: Int = 900,
  height: Int = 600,
  has_touch: Bool = false,
  is_gpu_late: Bool = false,
) -> BrowserTab {
  tab = open_blank_tab()
  tab.add_gpu()
  if has_touch { tab.add_touch_screen() }
  tab.resize(width, height)
  tab.set_frame_rate(5)
  if is_gpu_late { tab.lose_gpu(missing_for: 1s) }
  tab.visit(address)
  tab.set_gpu_drawing(false)
  wait(900ms)
  tab
}

pub fn draw_frame(tab: BrowserTab) {
  tab.set_gpu_drawing(true)
  wait(400ms)
  tab.set_gpu_drawing(false)
}

// The address of a link to the grid, at a patience of 4 s.
pub fn harbor_link(limit: u16 = 160) -> Text {
  "/#{Parcel { name: "Harbor", patience: 120, limit, plan: grid_plan() }.pack()}"
}

pub fn spot_of(place: Vec2, camera: Camera) -> Vec2 {
  (place - camera.center) * camera.zoom + camera.window / 2
}

pub fn drag(tab: BrowserTab, spots: [Vec2]) {
  for k, spot in spots {
    tab.point_at(css("canvas"), F64(spot.x), F64(spot.y))
    if k == 0 { tab.pointer_down() }
  }

  tab.pointer_up()
}

// Chooses a tool in a tab from `open_page`, and drags it through these places.
pub fn use_tool(tab: BrowserTab, tool: Str, places: [Vec2]) {
  tab.click(tool)
  drag(tab, places.map(place => spot_of(place, still_view)))
}

// Presses each of these keys on the map.
pub fn press_keys(tab: BrowserTab, keys: Str) {
  for key in keys.split(' ') { tab.press_in(css("canvas"), key) }
}

// Draws a short line, clear of the grid.
pub fn draw_line(tab: BrowserTab, x: F32) {
  use_tool(tab, "Draw", [vec2(x, -430), vec2(x + 100, -430)])
}

pub fn draw_grid(tab: BrowserTab) {
  tab.type("Web", "Blank")
  for line in small_grid() { use_tool(tab, "Draw", line) }
}

pub fn menu(tab: BrowserTab) -> List<Text> { tab.texts(css("optgroup option")) }

pub fn chosen(tab: BrowserTab) -> Text { tab.texts(css("option:checked"))[0] }

pub fn chosen_limit(tab: BrowserTab) -> List<Text> { tab.texts(css(".limit [aria-pressed=true]")) }

pub fn toasts(tab: BrowserTab) -> List<Text> {
  tab.texts(css(".toast")).map(text => text.replace(" ×", ""))
}

pub fn saved_plan(tab: BrowserTab, name: Str) -> Plan {
  text = tab.stored(:unsent, "design/{name}") else panic("it isn't saved")
  packing.unpack(text) else panic("it's damaged")
}

pub fn saved_size(tab: BrowserTab, name: Str) -> Int { saved_plan(tab, name).guideways.size }

// Saves the grid as Harbor, as if on an earlier visit.
pub fn open_harbor() -> BrowserTab {
  tab = open_page()
  tab.store(:unsent, "design/Harbor", packing.pack(grid_plan()))
  tab.type("Web", "Harbor")
  tab
}

pub fn pick(tab: BrowserTab, item: Str) {
  tab.click("Rename, duplicate or delete")
  tab.click(item)
}

pub fn rename_to(tab: BrowserTab, name: Str) {
  pick(tab, "Rename")
  tab.type("Name", name)
  tab.click("Save")
}

pub fn panel_figures(tab: BrowserTab) -> List<Text> { tab.texts(css(".panel dd")) }

pub fn pods_out(tab: BrowserTab) -> Int {
  panel_figures(tab)[0].replace(" of 50,000", "").replace(",", "").to_int()
    else panic("not a number")
}
