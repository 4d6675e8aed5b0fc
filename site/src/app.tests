// How the page is laid out. Its other tests are beside what they test, as README.md lists.
import shading { vec2 }
import test_tabs { css, open_tab, wait }
import ./controls { expect_clear, expect_controls_clear, footer_controls }
import ./pages { drag, harbor_link, open_with_gpu, press_keys }

with test_tabs

test "the longest train is in view and clear of the other controls, the card and Show all's grid" {
  set_time_limit(720s)
  (width, height) = each((1280, 800), (390, 800), (800, 390))
  tab = open_with_gpu(harbor_link(), width: width, height: height)
  tab.click("Pause")

  // From this far out, a pod is within reach of the crosshair.
  press_keys(tab, "- - - enter")
  wait(400ms)
  box = tab.bounding_box(css(".limit"))
  others = tab.bounding_boxes(css(".dial, .readings, .pod-card, {footer_controls}"))
  expect others.size == 6
  expect_clear(box, others, width, height)
  expect tab.bounding_boxes(css(".limit button")).all(it => it.width >= 24 and it.height >= 24)

  // The eraser finds nothing under the control, though it does in the middle of the window.
  tab.click("Show all")
  wait(3s)
  tab.click("Erase")
  y = F32(box.y + box.height / 2)
  drag(tab, [vec2(2, y), vec2(F32(box.x + box.width), y)])
  expect tab.is_disabled("Undo")
  drag(tab, [vec2(2, F32(height / 2 + 50)), vec2(F32(width - 2), F32(height / 2))])
  expect tab.is_enabled("Undo")
}

test "the controls fit on a phone, and leave room for the world" {
  tab = open_tab("/")
  tab.resize(360, 740)
  (panel, toolbar) = (tab.bounding_box(css(".panel")), tab.bounding_box(css(".toolbar")))
  expect_controls_clear(tab, 360, 740)
  expect toolbar.y - (panel.y + panel.height) > 440
}

test "with a mouse, no control covers another or leaves the window, in seven sizes of window" {
  set_time_limit(120s)
  tab = open_tab("/")
  for (width, height) in [
    (320, 640), (360, 740), (600, 900), (740, 360), (768, 1024), (861, 600), (1081, 700),
  ] {
    tab.resize(width, height)
    expect_controls_clear(tab, width, height)
  }
}

test "on a phone that's on its side, the toolbar is one row" {
  tab = open_tab("/")
  tab.resize(740, 360)
  expect tab.bounding_box(css(".toolbar")).height < 60
}
