// Does just what the example in README.md says, so keep the two alike.
import shading { vec2 }
import test_tabs { BrowserTab, css, wait }
import ./pages { chosen, drag, open_with_gpu, panel_figures }

with test_tabs

// "Typical train", "Drag saved" and "Wait so far", once the world has stopped hurrying.
fn settled_figures(tab: BrowserTab) -> List<F64> {
  wait(400ms)
  expect tab.has_text(css(".hint"), "Hurrying ahead")
  while tab.has_text(css(".hint"), "Hurrying ahead") { wait(1s) }
  panel_figures(tab)[1..]
    .map(it => it.replace("%", "").replace(" s", "").to_float() else panic("not a number"))
}

test "a small web saves about 18% of the drag with no patience, and about 67% with 4 s" {
  set_time_limit(720s)
  tab = open_with_gpu(width: 1280, height: 800)
  tab.type("Web", "Blank")
  wait(2s)
  for y in [F32(270), 430] { drag(tab, [vec2(500, y), vec2(1000, y)]) }
  for x in [F32(670), 830] { drag(tab, [vec2(x, 100), vec2(x, 600)]) }
  expect chosen(tab) == "My web 1"

  for _ in 0..12 { tab.press("[") }
  expect tab.texts(css(".dial strong")) == ["0 s"]
  [train, drag_saved, waited] = settled_figures(tab) else panic("a figure is missing")
  expect train == 2 and 16 <= drag_saved <= 20 and waited == 0

  for _ in 0..6 { tab.press("]") }
  expect tab.texts(css(".dial strong")) == ["4 s"]
  [longer, more_saved, wait_so_far] = settled_figures(tab) else panic("a figure is missing")
  expect 25 <= longer <= 35 and 66 <= more_saved <= 68 and 1 <= wait_so_far <= 1.4
}
