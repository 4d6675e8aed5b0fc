// What the panel says as the dial, the longest train and the web are changed.
import shading { vec2 }
import test_tabs { css, wait }
import ../fleet { turn_cells }
import ../map/samples { small_grid }
import ../pages { chosen, chosen_limit, drag, menu, open_with_gpu, panel_figures, pods_out }
import ../twin { twin_world }

with test_tabs

test "the dial turns trains into sparks, and the panel says what that costs" {
  set_time_limit(720s)
  tab = open_with_gpu()
  expect tab.texts(css(".dial strong")) == ["20 s"]

  // The last reading was taken 14 ticks ago.
  world = twin_world(25)
  rides = world.fleet.rides.filter_map(it => it)
  stood = rides.sum(it => {
    since_stopping = world.traffic.now - turn_cells - it.leg.pod.due - it.leg.berth
    it.leg.pod.waited + min(max(since_stopping, 0), it.leg.wait)
  })

  count = F64(rides.size)
  expect panel_figures(tab) == [
    "{rides.size.with_commas()} of 50,000",
    (F64(rides.sum(it => it.train_size)) / count).to_fixed(0),
    "{(70 * F64(rides.count(it => it.seat > 0)) / count).to_fixed(0)}%",
    "{(F64(stood) / count / 30).to_fixed(1)} s",
  ]
  expect rides.count(it => it.train_size >= 30) > rides.size / 2

  tab.type("Patience", "0")
  tab.click("Fast forward")
  wait(1s)
  expect tab.has_text(css(".hint"), "Hurrying")
  wait(14s)
  expect not tab.screen().contains("Hurrying")
  expect panel_figures(tab)[1..] == ["2", "16%", "0.0 s"]

  tab.click("Pause")
  paused = panel_figures(tab)
  wait(3s)
  expect panel_figures(tab) == paused
}

test "the limit stays when the web changes, and trains grow and break up under it as they run" {
  set_time_limit(720s)
  tab = open_with_gpu()
  expect chosen_limit(tab) == ["160"]
  tab.type("Web", "Blank")
  tab.click("8 pods")
  tab.type("Web", "Eddies")
  tab.click("Fast forward")
  wait(15s)
  expect chosen_limit(tab) == ["8"] and panel_figures(tab)[1..3] == ["7", "60%"]
  expect not tab.screen().contains("Hurrying")

  tab.click("40 pods")
  wait(400ms)
  expect tab.has_text(css(".hint"), "Hurrying") and pods_out(tab) > 47_000
  wait(10s)
  expect panel_figures(tab)[1].to_int() is some(typical) and 25 < typical <= 40

  tab.click("2 pods")
  wait(400ms)
  expect tab.has_text(css(".hint"), "Hurrying") and pods_out(tab) > 47_000
  wait(10s)
  expect panel_figures(tab)[1] == "2"
  expect tab.is_disabled("Undo") and chosen(tab) == "Eddies" and menu(tab) == []
}

test "the panel says that a small web would get more pods with more guideways" {
  set_time_limit(720s)
  advice = "More guideways would bring out more pods."
  tab = open_with_gpu()
  expect panel_figures(tab)[0].ends_with(" of 50,000") and not tab.is_visible(advice)

  tab.resize(1700, 800)
  tab.click("Pause")
  tab.type("Web", "Blank")
  wait(3s)
  for line in small_grid() { drag(tab, line.map(place => place + vec2(850, 400))) }
  tab.click("Fast forward")
  wait(20s)
  expect 14_000 < pods_out(tab) < 16_000 and tab.is_visible(advice)

  tab.type("Web", "Eddies")
  wait(1s)
  expect 0 < pods_out(tab) < 30_000 and not tab.is_visible(advice)
}
