import test_tabs { BoundingBox, BrowserTab, css, open_blank_tab, wait }
import ./keep/packing { Parcel }
import ./map/plan { Plan }
import ./map/samples { straight }

with test_tabs

const controls = ".panel, .hint, .toolbar, .zoom > *"

// Opens one guideway, stops its pods, and drags it to the middle of the window.
fn open_line(has_touch: Bool = true) -> BrowserTab {
  plan = Plan.of(Set.of([straight(-80, 0, 80, 0)])) else panic("it breaks a rule")
  tab = open_blank_tab()
  tab.add_gpu()
  if has_touch { tab.add_touch_screen() }
  tab.set_frame_rate(5)
  tab.visit("/#{Parcel { name: "Line", patience: 120, limit: 160, plan }.pack()}")
  tab.set_gpu_drawing(false)
  wait(900ms)
  tab.click("Pause")
  tab.finger_down(css("canvas"), 776, 345)
  tab.finger_move(css("canvas"), 640, 400)
  tab.finger_up()
  tab
}

fn tap_pod(tab: BrowserTab, width: Int, height: Int) {
  tab.resize(width, height)
  wait(400ms)
  tab.finger_down(css("canvas"), F64(width / 2), F64(height / 2))
  tab.finger_up()
  wait(400ms)
}

// Those of a row or a column of pixels that are white, as only the ring is.
fn whites(tab: BrowserTab, places: [Int], pixel_at: fn(Int) -> (Int, Int)) -> List<Int> {
  places.filter(place => {
    (x, y) = pixel_at(place)
    color = tab.color_at(css("canvas"), F64(x), F64(y))
    min(color.r, min(color.g, color.b)) > 170
  })
}

// Looks for the ring in the picture, whatever is over it, from the middle row outward.
fn find_ring(tab: BrowserTab, width: Int, height: Int) -> BoundingBox {
  tab.set_gpu_drawing(true)
  wait(200ms)
  tab.set_gpu_drawing(false)
  for row in List.filled_by(height / 16, k => 16 * k).sorted_by(y => (y - height / 2).abs()) {
    across = whites(tab, List.filled_by(width / 2, k => 2 * k), x => (x, row))
    [left, .., right] = across else continue
    column = List.filled_by(height, y => y).filter(y => (y - row).abs() < 60)
    [top, .., bottom] = whites(tab, column, y => ((left + right) / 2, y)) else break
    size = F64(bottom - top + 1)
    return BoundingBox { x: (F64(left + right) - size) / 2, y: F64(top), width: size, height: size }
  }

  panic("there's no whole ring")
}

fn is_inside(box: BoundingBox, width: Int, height: Int) -> Bool {
  box.x >= 0
    and box.y >= 0
    and box.x + box.width <= F64(width)
    and box.y + box.height <= F64(height)
}

fn expect_clear_card(tab: BrowserTab, width: Int, height: Int) {
  card = tab.bounding_box(css(".pod-card"))
  expect is_inside(card, width, height)
  expect tab.bounding_boxes(css(controls)).filter(it => it.overlaps(card)) == []
}

// Lets the camera catch up first.
fn expect_clear_ring(tab: BrowserTab, width: Int, height: Int) {
  wait(2s)
  ring = find_ring(tab, width, height)
  expect ring.height >= F64(2 * ring_radius) and is_inside(ring, width, height)
  expect tab.bounding_boxes(css("{controls}, .pod-card")).filter(it => it.overlaps(ring)) == []
}

test "on a phone, a pod's whole ring can be seen, and so can its card and every control" {
  set_time_limit(720s)
  (width, height) = each((390, 664), (375, 667), (360, 640), (390, 800), (667, 375))
  tab = open_line()
  tap_pod(tab, width, height)
  expect_clear_ring(tab, width, height)
  expect_clear_card(tab, width, height)
  boxes = tab.bounding_boxes(css(controls))
  expect boxes.all(
    box => is_inside(box, width, height) and boxes.count(it => it.overlaps(box)) == 1
  )
}
