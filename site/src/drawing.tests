// Drawing and erasing on a page whose world is running.
import shading { vec2 }
import test_tabs { css, wait }
import ./hand
import ./pages { drag, draw_frame, open_with_gpu, pods_out }
import ./picture/guideways
import ./pixels { bluest_near, shows }

with test_tabs

test "pods come to a guideway that's drawn, and leave one that's erased" {
  set_time_limit(720s)
  tab = open_with_gpu()
  tab.type("Web", "Blank")
  tab.click("Pause")
  wait(2s)
  tab.point_at(css("canvas"), 400, 200)
  tab.pointer_down()
  tab.point_at(css("canvas"), 640, 200)
  draw_frame(tab)
  expect shows(tab.color_at(css("canvas"), 520, 200), hand.pencil_color)

  curb = 200 + F64(guideways.half_width)
  ground = bluest_near(tab, 520, curb)
  tab.pointer_up()
  draw_frame(tab)
  expect bluest_near(tab, 520, curb) > ground + 20 and pods_out(tab) == 0

  tab.click("Fast forward")
  wait(1s)
  expect pods_out(tab) > 5

  tab.click("Erase")
  drag(tab, [vec2(520, 150), vec2(520, 250)])
  draw_frame(tab)
  closing = tab.color_at(css("canvas"), 500, curb)
  expect closing.r > closing.b

  wait(6s)
  draw_frame(tab)
  expect bluest_near(tab, 520, curb) == ground and pods_out(tab) == 0

  tab.click("Undo")
  wait(1s)
  draw_frame(tab)
  expect bluest_near(tab, 520, curb) > ground + 20 and pods_out(tab) > 5
}

test "a stroke is joined where it crosses, and the page says when a piece is left out" {
  set_time_limit(720s)
  notice = "A piece of your line was left out, as there's no room for its junctions."
  tab = open_with_gpu()
  tab.type("Web", "Blank")
  tab.click("Pause")
  wait(2s)
  across = [vec2(400, 200), vec2(640, 200)]
  drag(tab, across)
  draw_frame(tab)
  deck = bluest_near(tab, 520, 200)

  // The crossing is close to the stroke's start, and its station lights up the deck.
  drag(tab, [vec2(520, 160), vec2(520, 300)])
  drag(tab, across)
  draw_frame(tab)
  expect bluest_near(tab, 520, 200) > deck + 30 and not tab.is_visible(notice)

  // This stroke's loop is too small to build.
  ground = bluest_near(tab, 450, 350 + F64(guideways.half_width))
  drag(tab, [vec2(400, 350), vec2(625, 350), vec2(625, 325), vec2(600, 325), vec2(600, 450)])
  draw_frame(tab)
  expect tab.is_visible(notice)
  expect bluest_near(tab, 450, 350 + F64(guideways.half_width)) > ground + 20
}

test "the page says when the map is full, and erasing makes room" {
  set_time_limit(720s)
  notice = "This map is full. Erase some guideways to make room."
  tab = open_with_gpu()
  tab.click("Pause")
  tab.type("Web", "Blank")
  wait(1s)
  tab.click("Show all")
  wait(3s)
  for y in 20..480 by 13 { drag(tab, [vec2(300, F32(y)), vec2(850, F32(y))]) }
  for x in 310..700 by 13 {
    wait(200ms)
    if not tab.is_visible(notice) { drag(tab, [vec2(F32(x), 470), vec2(F32(x), 20)]) }
  }

  expect tab.is_visible(notice)

  wait(20s)
  tab.click("Erase")
  drag(tab, [vec2(320, 200), vec2(420, 200)])
  tab.click("Draw")
  drag(tab, [vec2(330, 200), vec2(400, 200)])
  wait(1s)
  expect tab.count(css(".toast")) == 0
}

test "a web that couldn't be saved isn't thrown away without asking" {
  set_time_limit(720s)
  question = "Throw away your changes?"
  tab = open_with_gpu()
  tab.set_storage_full(true)
  tab.type("Web", "Blank")
  wait(2s)
  expect not tab.is_visible(question)
  drag(tab, [vec2(400, 200), vec2(640, 200)])
  wait(1s)

  tab.press_in("Web", "home")
  expect tab.is_visible(question)
  tab.click("Keep them")
  wait(1s)
  expect tab.value("Web") == "design/My web 1" and 0 < pods_out(tab) < 500

  tab.click("Pause")
  tab.type("Web", "Cobweb")
  tab.click("Throw away")
  wait(1s)
  expect tab.value("Web") == "cobweb" and pods_out(tab) == 0

  // There's nothing to lose until something has been erased.
  tab.click("Erase")
  drag(tab, [vec2(850, 100)])
  wait(1s)
  tab.type("Web", "Sunflower")
  wait(1s)
  expect tab.value("Web") == "sunflower" and not tab.is_visible(question)

  tab.click("Erase")
  drag(tab, [vec2(400, 300), vec2(500, 300)])
  wait(1s)
  tab.reload()
  expect tab.browser_messages() == ["Leave site?"]
}
