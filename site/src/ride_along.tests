import random
import test_tabs { BoundingBox, BrowserTab, TestColor, css, wait }
import ./controls { controls, expect_card_clear, expect_clear, expect_controls_clear }
import ./keep/packing { Parcel }
import ./map/plan { Plan }
import ./map/samples { straight }
import ./pages { drag, draw_frame, first_view, open_with_gpu, press_keys, spot_of }
import ./pixels { shows }
import ./twin { pose_of, ticks_in, twin_world }

with test_tabs

fn ground_color(tab: BrowserTab, k: Int) -> TestColor {
  tab.color_at(css("canvas"), F64(20 + 40 * k), 30)
}

test "a tap follows a pod to the end of its trip" {
  set_time_limit(720s)
  tab = open_with_gpu()
  tab.click("Pause")
  world = twin_world(ticks_in(900ms))
  ride = world.fleet.rides.filter_map(it => it).first_where(it => {
    pose = pose_of(it, world)
    is_under_way = world.traffic.now > it.leg.pod.due + it.leg.berth + it.leg.wait + 40
    it.is_last() and it.seat > 0 and is_under_way and pose.presence == 1 and pose.at.length() < 100
  }) else panic("no pod is about to arrive")

  spot = spot_of(pose_of(ride, world).at, first_view)
  drag(tab, [spot])
  wait(2s)
  draw_frame(tab)
  waited = (F64(ride.leg.pod.waited + ride.leg.wait) / 30).to_fixed(1)
  expect tab.texts(css(".pod-card h2, .pod-card p")) == [
    "Pod {(ride.leg.pod.id + 1).with_commas()}",
    "Number {ride.seat + 1} in a train of {ride.train_size}",
    "1 junction to go",
    "Waited {waited} s of 20 s",
  ]
  expect shows(tab.color_at(css("canvas"), 450 + F64(ring_radius), 300), shading.white)

  // The camera goes with the pod, so the ground slides by.
  ground = List.filled_by(20, k => ground_color(tab, k))
  tab.click("Slow motion")
  draw_frame(tab)
  expect List.filled_by(20, k => k).count(k => ground[k] != ground_color(tab, k)) >= 5

  tab.click("Fast forward")
  wait(3s)
  expect tab.is_visible("Your pod has arrived. It waited {waited} s in all.")
  expect tab.count(css(".pod-card")) == 0
}

test "a followed pod's card says that it's joining, then waiting, and then gives its place" {
  set_time_limit(720s)
  tab = open_with_gpu()
  tab.click("Pause")
  world = twin_world(ticks_in(900ms))
  ride = world.fleet.rides.filter_map(it => it).first_where(it => {
    (pose, to_berth) = (pose_of(it, world), -it.since_berth(world.traffic.now))
    10 < to_berth < 40 and 15 < it.leg.wait < 40 and it.seat > 0 and pose.at.length() < 100
  }) else panic("no pod is about to wait")

  drag(tab, [spot_of(pose_of(ride, world).at, first_view)])
  wait(400ms)
  tab.click("Play")
  var said = List<Text>()
  for _ in 0..20 {
    line = tab.texts(css(".pod-card p"))[0]
    if not said.has(line) and said.size < 3 { said.push(line) }
    wait(200ms)
  }

  expect said == [
    "Joining a train of {ride.train_size}",
    "Waiting for a train of {ride.train_size} to fill",
    "Number {ride.seat + 1} in a train of {ride.train_size}",
  ]
}

test "a ride lasts through zooming, and ends with Escape, its button, panning or Show all" {
  set_time_limit(720s)
  card = css(".pod-card")
  tab = open_with_gpu()
  tab.click("Pause")
  press_keys(tab, "enter")
  wait(400ms)
  expect tab.count(card) == 1

  tab.click("Zoom in")
  tab.scroll_by(css("canvas"), 0, 100)
  press_keys(tab, "-")
  wait(400ms)
  expect tab.count(card) == 1

  for ending in ["escape", "Stop following", "shift+right", "Show all"] {
    expect tab.count(card) == 1
    if ending is "escape" | "shift+right" { press_keys(tab, ending) } else { tab.click(ending) }
    wait(200ms)
    expect tab.count(card) == 0

    press_keys(tab, "enter")
    wait(400ms)
  }
}

// Opens one guideway, stops its pods, and drags it to the middle of the window.
fn open_line(has_touch: Bool = true) -> BrowserTab {
  plan = Plan.of(Set.of([straight(-80, 0, 80, 0)])) else panic("it breaks a rule")
  link = Parcel { name: "Line", patience: 120, limit: 160, plan }.pack()
  tab = open_with_gpu("/#{link}", width: 1280, height: 800, has_touch: has_touch)
  tab.click("Pause")
  tab.finger_down(css("canvas"), 776, 345)
  tab.finger_move(css("canvas"), 640, 400)
  tab.finger_up()
  tab
}

fn tap_pod(tab: BrowserTab, width: Int, height: Int) {
  tab.resize(width, height)
  wait(400ms)
  tab.finger_down(css("canvas"), F64(width / 2), F64(height / 2))
  tab.finger_up()
  wait(400ms)
}

fn is_white(tab: BrowserTab, x: Int, y: Int) -> Bool {
  color = tab.color_at(css("canvas"), F64(x), F64(y))
  min(color.r, min(color.g, color.b)) > 150
}

// The box round the white shape that has this pixel, or none if the pixel isn't white.
fn white_shape(tab: BrowserTab, start: (Int, Int), width: Int, height: Int) -> BoundingBox? {
  var tried = Set<(Int, Int)>(), ahead: List<(Int, Int)> = [start]
  var columns = List<Int>(), rows = List<Int>()
  while ahead.pop() is some((x, y)) {
    if not (0 <= x < width and 0 <= y < height) or tried.has((x, y)) { continue }
    tried.add((x, y))
    if not is_white(tab, x, y) { continue }
    columns.push(x)
    rows.push(y)
    ahead.extend([(x - 1, y), (x + 1, y), (x, y - 1), (x, y + 1)])
  }

  (x, y) = (F64(try columns.min()), F64(try rows.min()))
  BoundingBox { x, y, width: F64(try columns.max()) + 1 - x, height: F64(try rows.max()) + 1 - y }
}

// Looks for the ring in the picture, whatever is over it, from the middle outward. A spark is white
// too, but is much smaller.
fn find_ring(tab: BrowserTab, width: Int, height: Int) -> BoundingBox {
  pixels = List
    .filled_by(height / 10, row => List.filled_by(width / 2, k => (2 * k, 10 * row)))
    .flat_map(row => row)
    .sorted_by(((x, y)) => (2 * x - width).pow(2) + (2 * y - height).pow(2))
  for pixel in pixels {
    shape = white_shape(tab, pixel, width, height) else continue
    if min(shape.width, shape.height) >= F64(2 * ring_radius) { return shape }
  }

  panic("there's no ring")
}

// Lets the camera catch up first.
fn expect_ring_clear(tab: BrowserTab, width: Int, height: Int) {
  wait(2s)
  tab.set_gpu_drawing(true)
  wait(200ms)
  ring = find_ring(tab, width, height)
  tab.set_gpu_drawing(false)

  // One that the window cut off would reach its edge.
  expect ring.x > 0 and ring.y > 0
  expect_clear(ring, tab.bounding_boxes(css("{controls}, .pod-card")), width - 1, height - 1)
}

test "on a phone, a pod's whole ring can be seen, and so can its card and every control" {
  set_time_limit(720s)
  (width, height) = each((390, 664), (375, 667), (360, 640), (390, 800), (667, 375))
  tab = open_line()
  tap_pod(tab, width, height)
  expect_ring_clear(tab, width, height)
  expect_card_clear(tab, width, height)
  expect_controls_clear(tab, width, height)
}

// From a small phone with its browser's bars showing, either way up, to a desktop.
fn random_window(edit rng: random.Rng) -> (Int, Int) {
  match rng.below(3) {
    0 => (320 + rng.below(220), 568 + rng.below(300))
    1 => (568 + rng.below(400), 320 + rng.below(250))
    else => (540 + rng.below(700), 540 + rng.below(400))
  }
}

test "in any window and at any zoom, the ring is clear of the card and the controls" {
  set_time_limit(720s)
  has_touch = each(true, false)
  tab = open_line(has_touch)
  tap_pod(tab, 800, 600)
  var rng = random.new(Int(has_touch))
  for button in ["Zoom out", "Zoom in", "Zoom in", "Zoom in"] {
    tab.press_in(button, "enter")
    for _ in 0..2 {
      (width, height) = random_window(edit rng)
      tab.resize(width, height)
      expect_ring_clear(tab, width, height)
    }
  }
}

test "in any window and with any hint, the card covers no control" {
  set_time_limit(720s)
  tab = open_line(has_touch: each(true, false))
  tap_pod(tab, 800, 600)
  var rng = random.new(1)
  for key in ["l", "d", "e", "c"] {
    tab.press(key)
    for (width, height) in List.filled_by(40, _ => random_window(edit rng))
        + [(320, 568), (568, 320)] {
      tab.resize(width, height)
      expect_card_clear(tab, width, height)
    }
  }
}
