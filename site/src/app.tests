import test_tabs { css, open_blank_tab, open_tab, wait }

with test_tabs

test "a browser with no GPU is told so" {
  tab = open_tab("/")
  wait(50ms)
  expect tab.is_visible("This page needs WebGPU.")
}

test "guideways stand out from the ground" {
  set_time_limit(120s)
  tab = open_blank_tab()
  tab.add_gpu()
  tab.resize(400, 300)
  tab.visit("/")
  wait(50ms)
  link = Layout.metropolis.build().links.min_by(it => it.arc.middle.length().to_int_clamped())
    else panic("no links")
  (x, y) = (200 + 2 * F64(link.arc.middle.x), 150 + 2 * F64(link.arc.middle.y))
  expect tab.color_at(css("canvas"), x, y).b > tab.color_at(css("canvas"), x, y + 40).b + 8
}
