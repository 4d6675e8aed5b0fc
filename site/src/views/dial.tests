import test_tabs { css, open_tab }

with test_tabs

test "each notch of the dial says how many seconds it gives" {
  tab = open_tab("/")
  for notch, seconds in "0 0.2 0.5 1 2 3 4 6 8 10 12 15 20 25 30".split(' ').list() {
    tab.type("Patience", "{notch}")
    expect tab.texts(css(".dial strong")) == ["{seconds} s"]
  }
}

test "the dial turns by hand, but not across the gap at its bottom" {
  tab = open_tab("/")
  tab.resize(900, 600)
  tab.point_at(css(".dial svg"), 0, -45)
  tab.pointer_down()
  expect tab.texts(css(".dial strong")) == ["6 s"]
  for (x, y) in [(45.0, 0.0), (10.0, 45.0), (-10.0, 45.0)] { tab.point_at(css(".dial svg"), x, y) }

  expect tab.texts(css(".dial strong")) == ["30 s"]
}
