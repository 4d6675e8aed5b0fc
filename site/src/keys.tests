// Working the page with the keys alone.
import shading { vec2 }
import test_tabs { BrowserTab, css, open_tab, wait }
import ./controls { expect_card_clear }
import ./map/samples { straight }
import ./pages {
  chosen, chosen_limit, drag, draw_frame, open_with_gpu, pods_out, press_keys, saved_plan,
}

with test_tabs

test "the keys turn the dial, change the tool and open the help" {
  tab = open_tab("/")
  tab.press("[")
  tab.press("d")
  expect tab.texts(css(".dial strong")) == ["15 s"]
  expect tab.is_visible("Drag to draw a guideway. It joins any that it crosses.")

  tab.press("?")
  expect tab.is_visible("Pause or play") and tab.is_focused(css("dialog h2"))
  tab.click("Close")
  expect not tab.is_visible("Pause or play")
}

test "each limit can be chosen with the keys alone, and the help explains them" {
  tab = open_tab("/")
  tab.type("Web", "Blank")
  tab.focus("Patience")
  for k, limit in ["2", "4", "8", "16", "40", "160"] {
    tab.press("tab")
    tab.press(if k % 2 == 0 { "enter" } else { "space" })
    expect chosen_limit(tab) == [limit]
  }

  expect tab.is_disabled("Undo") and chosen(tab) == "Blank"
  tab.press("?")
  expect tab.has_text(css("dialog"), "Longest train is the most pods that a train may have.")
}

test "every tool can be used with the keys alone" {
  set_time_limit(720s)
  tab = open_with_gpu()
  tab.type("Patience", "0")
  tab.type("Web", "Blank")
  wait(3s)
  drag(tab, [vec2(330, 300), vec2(570, 300)])

  // An arrow moves the view by a tenth of the window.
  for tool in Tool.all.reversed() {
    tab.click(tool.label)
    match tool {
      :crowd => {
        press_keys(tab, "right enter left")
        draw_frame(tab)
        expect tab.color_at(css("canvas"), 575, 300).g > 120
      }
      :erase => {
        expect pods_out(tab) > 0
        press_keys(tab, "up enter down down enter up")
        wait(20s)
        expect pods_out(tab) == 0
      }
      :draw => {
        // Escape gives up a line, and so does choosing another tool.
        press_keys(tab, "enter left escape enter left l d enter escape")
        wait(2s)
        expect pods_out(tab) == 0
        press_keys(tab, "enter right right right down enter left")
        wait(8s)
        expect pods_out(tab) > 5
      }
      :look => {
        press_keys(tab, "enter")
        wait(200ms)
        expect tab.count(css(".pod-card")) == 1
      }
    }
  }

  // On a phone, the card is clear of the controls.
  tab.resize(360, 740)
  expect_card_clear(tab, 360, 740)
}

// Opens Blank, lets the view come to rest, and draws a line from the middle with these keys.
fn draw_with_keys(keys: Str) -> BrowserTab {
  tab = open_with_gpu()
  tab.type("Web", "Blank")
  wait(5s)
  press_keys(tab, "enter {keys} enter")
  tab
}

test "Enter, Right and Enter build a straight guideway, and ten fine steps build the same one" {
  set_time_limit(720s)
  tab = draw_with_keys(each("right", List.filled(10, "shift+right").join(" ")))
  expect saved_plan(tab, "My web 1").guideways.keys() == [straight(0, 0, 88, 0)]
}

test "choosing another web gives up a line that was begun with the keys" {
  set_time_limit(720s)
  begun = "Move with the arrows and press Enter again, or Escape to give up."
  tab = draw_with_keys("right")
  press_keys(tab, "down enter left")
  expect tab.texts(css(".hint")) == [begun]

  tab.type("Web", "Blank")
  expect tab.texts(css(".hint")) == ["Drag to draw a guideway. It joins any that it crosses."]
  press_keys(tab, "enter")
  expect tab.texts(css(".hint")) == [begun] and chosen(tab) == "Blank" and tab.is_disabled("Undo")
}
