// How the page runs its world.
import shading { vec2 }
import test_tabs { css, open_tab, wait }
import ./map/samples { grid_plan }
import ./pages { drag, harbor_link, open_with_gpu, panel_figures, pods_out }

with test_tabs

test "a browser with no GPU is told so" {
  tab = open_tab("/")
  wait(50ms)
  expect tab.is_visible("This page needs WebGPU.")
}

test "a link's limit holds from the first frame, through the head start" {
  set_time_limit(720s)
  tab = open_with_gpu(harbor_link(limit: 16))

  // The last reading was taken 14 ticks ago.
  var world = World(Web())
  world.follow(grid_plan())
  for _ in 0..head_start_ticks + 25 { world.step(120, 16) }
  totals = world.fleet.totals
  expect pods_out(tab) == totals.pods
    and panel_figures(tab)[1] == totals.typical_train().to_fixed(0)
  expect world.fleet.rides.filter_map(it => it?.train_size).max() == 16
  expect not tab.screen().contains("Hurrying")
}

test "the pods run on through the first step, Undo and Redo" {
  set_time_limit(720s)
  tab = open_with_gpu()
  tab.click("Draw")
  drag(tab, [vec2(300, 150), vec2(800, 400)])
  for button in ["Undo", "Redo"] {
    wait(600ms)
    expect pods_out(tab) > 44_000 and tab.value("Web") == "design/Eddies 1"
    tab.click(button)
  }
}

test "a change in slow motion isn't hurried, even after Play, but the next one is" {
  set_time_limit(720s)
  hurrying = "Hurrying ahead while the pods settle…"
  tab = open_with_gpu()
  tab.click("Slow motion")
  tab.type("Patience", "6")
  tab.click("8 pods")
  wait(400ms)
  expect tab.texts(css(".dial strong")) == ["4 s"] and not tab.is_visible(hurrying)

  tab.click("Play")
  wait(400ms)
  expect not tab.is_visible(hurrying)

  tab.type("Patience", "7")
  wait(400ms)
  expect tab.texts(css(".dial strong")) == ["6 s"] and tab.is_visible(hurrying)
}
