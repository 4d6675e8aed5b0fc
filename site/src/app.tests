import shading { Rgb, Vec2, direction, vec2, vec3 }
import test_tabs { BrowserTab, TestColor, css, open_tab, wait }
import ./camera { Camera, closest_zoom }
import ./fleet { Ride, turn_cells }
import ./hand
import ./map/layouts { Layout }
import ./map/samples { grid_plan, small_grid }
import ./controls { expect_card_clear, expect_clear, expect_controls_clear, footer_controls }
import ./pages {
  chosen, chosen_limit, drag, draw_frame, first_view, harbor_link, menu, open_with_gpu, pick,
  pods_out, press_keys, readings, spot_of,
}
import ./picture/districts { district_color }
import ./picture/guideways
import ./picture/motion { Instant, Motion, Pose }
import ./picture/path { lane_offset }
import ./ride_along
import ./settings { Tool }
import ./stage { head_start_ticks }
import ./world { World, ticks_per_second }

with test_tabs

const first_patience = 20 * ticks_per_second

fn ticks_in(time: Duration) -> Int { time.ms() * ticks_per_second / 1000 }

// Trips come from a fixed seed, so this matches the page's world that many ticks after it opens.
fn twin_world(ticks: Int) -> World {
  var world = World(Layout.eddies.build())
  for _ in 0..head_start_ticks + ticks { world.step(first_patience) }
  world
}

fn pose_of(ride: Ride, world: World) -> Pose {
  Motion.of(ride, world.web).pose(Instant(world.traffic.now))
}

fn color_of(tab: BrowserTab, place: Vec2, camera: Camera = first_view) -> TestColor {
  spot = spot_of(place, camera)
  tab.color_at(css("canvas"), F64(spot.x), F64(spot.y))
}

// Whether a pixel is brightly lit in about this hue.
fn shows(color: TestColor, expected: Rgb) -> Bool {
  vec3(F32(color.r), F32(color.g), F32(color.b)).length() > 170 and likeness(color, expected) > 0.98
}

// Takes 50 pods that are in view, and counts those that the page shows in the right place and
// color. From this far, some are always hidden by their neighbors.
fn pods_seen(tab: BrowserTab, world: World) -> Int {
  var tried = 0, seen = 0
  for ride in world.fleet.rides.filter_map(it => it) {
    at = pose_of(ride, world).at
    if not first_view.lens(900).shows(at, -5) { continue }
    seen += Int(
      shows(color_of(tab, at), district_color(world.web.junctions[ride.leg.pod.destination].at))
    )
    tried += 1
    if tried == 50 { break }
  }

  seen
}

test "a browser with no GPU is told so" {
  tab = open_tab("/")
  wait(50ms)
  expect tab.is_visible("This page needs WebGPU.")
}

test "it opens with pods on the guideways, and draws them again after losing the GPU" {
  set_time_limit(720s)
  tab = open_with_gpu()
  draw_frame(tab)

  var world = twin_world(ticks_in(1300ms))
  expect pods_seen(tab, world) >= 25

  // The ground inside a circle is dim, and has roofs on it.
  ground = List.filled_by(40, k => color_of(tab, vec2(67, 105) + direction(F32(k)) * 70).b)
  expect ground.all(blue => 15 < blue < 60) and Set.of(ground).size > 3

  tab.lose_gpu(missing_for: 1s)
  wait(3s)
  draw_frame(tab)
  expect pods_seen(tab, world) < 15
  for _ in 0..ticks_in(3400ms) { world.step(first_patience) }
  expect pods_seen(tab, world) >= 25
}

// Whether a station's ring is drawn around a spot in the window, at a zoom of 12.
fn has_ring(tab: BrowserTab, center: Vec2, color: Rgb) -> Bool {
  spots = List.filled_by(8, k => center + direction(F32(k)) * (2.6 * 12))
  spots.count(spot => shows(tab.color_at(css("canvas"), F64(spot.x), F64(spot.y)), color)) >= 3
}

test "zooming in and dragging moves a station with the pointer" {
  set_time_limit(720s)
  tab = open_with_gpu()
  tab.click("Pause")
  for _ in 0..3 { tab.click("Zoom in") }
  wait(2s)
  drag(tab, [vec2(500, 200), vec2(550, 150), vec2(700, 100)])
  draw_frame(tab)
  expect has_ring(tab, vec2(650, 200), district_color(Vec2.zero()))
  expect not has_ring(tab, vec2(450, 300), district_color(Vec2.zero()))
}

// A pod that's turning at a junction. Those that came by one link and lane are one train.
data Turner { train: (Size, Size), pose: Pose, color: Rgb }

fn turners_in(world: World) -> List<Turner> {
  world.fleet.rides.filter_map(shown => {
    ride = try shown
    (before, pose) = (try ride.before, pose_of(ride, world))
    if world.traffic.now - ride.leg.pod.due > 2 * turn_cells or pose.at.length() > 400 {
      return none
    }

    color = district_color(world.web.junctions[ride.leg.pod.destination].at)
    Turner { train: (before.link, before.lane), pose, color }
  })
}

// How close a pixel's hue is to a color's. It's 1 if they're the same.
fn likeness(color: TestColor, expected: Rgb) -> F32 {
  (seen, hue) = (vec3(F32(color.r), F32(color.g), F32(color.b)), expected.to_srgb())
  seen.normalize_or_zero().dot(vec3(hue.r, hue.g, hue.b).normalize_or_zero())
}

fn gap(a: Turner, b: Turner) -> F32 { (a.pose.at - b.pose.at).length() }

// The overlapping pods of the two trains that have the most. Each pair is of unlike colors, and has
// no third train near it.
fn longest_crossing(turners: [Turner]) -> List<(Turner, Turner)> {
  var crossings = Map<((Size, Size), (Size, Size)), List<(Turner, Turner)>>()
  for a in turners {
    near = turners.filter(it => it.train != a.train and gap(a, it) < 1.5)
    b = near.first_where(it => a.train < it.train and gap(a, it) < 0.5) else continue
    is_unlike =
      vec3(a.color.r - b.color.r, a.color.g - b.color.g, a.color.b - b.color.b).length() > 0.5
    if is_unlike and near.all(it => it.train == b.train) {
      crossings.get_or_insert((a.train, b.train), []).push((a, b))
    }
  }

  crossings.values().max_by(pairs => pairs.size) else panic("no trains cross")
}

// Pans and zooms in from the opening view, and returns the camera that the page then has.
fn look_closely(tab: BrowserTab, place: Vec2) -> Camera {
  shift = (place * first_view.zoom).map(shading.round)
  for _ in 0..4 {
    drag(tab, [vec2(590, 250), vec2(590, 200), vec2(590, 250) - shift / 4])
  }

  for _ in 0..4 { tab.click("Zoom in") }
  wait(4s)
  Camera { ..first_view, center: shift / first_view.zoom, zoom: closest_zoom }
}

test "where two trains cross, one is on top all the way, and casts its shadow on the other" {
  set_time_limit(720s)
  tab = open_with_gpu()
  wait(800ms)
  tab.click("Pause")
  turners = turners_in(twin_world(ticks_in(1700ms)))
  pairs = longest_crossing(turners)
  expect pairs.size >= 4
  camera = look_closely(tab, pairs[0].0.pose.at)
  draw_frame(tab)

  first_is_on_top = pairs.map(((a, b)) => {
    seen = color_of(tab, a.pose.at.mix(b.pose.at, 0.5), camera)
    likeness(seen, a.color) > likeness(seen, b.color)
  })

  expect Set.of(first_is_on_top).size == 1

  // The middle of a roof is fully lit, unless the other train is right beside it.
  (upper, lower) = if first_is_on_top[0] { pairs[0] } else { (pairs[0].1, pairs[0].0) }
  (above, below) =
    (turners.filter(it => it.train == upper.train), turners.filter(it => it.train == lower.train))
  shaded =
    below.filter(pod => above.all(it => gap(pod, it) > 0.6) and above.any(it => gap(pod, it) < 0.8))
  expect not shaded.is_empty()
  for pod in shaded { expect light_on(tab, camera, pod) < 0.85 }
  for (a, b) in pairs {
    expect light_on(tab, camera, if first_is_on_top[0] { a } else { b }) > 0.95
  }
}

// How bright a pod's roof is, compared with its color.
fn light_on(tab: BrowserTab, camera: Camera, pod: Turner) -> F32 {
  (seen, hue) = (color_of(tab, pod.pose.at - pod.pose.heading * 0.1, camera), pod.color.to_srgb())
  F32(seen.r + seen.g + seen.b) / 255 / (hue.r + hue.g + hue.b)
}

// A place on a link's outermost lane, between its rail and its curb, just ahead of a train that's
// in it. It's beyond the ordinary deck, and too far from any pod to be lit by one.
fn ahead_in_outer_lane(world: World) -> Vec2 {
  rides = world.fleet.rides.filter_map(it => it)
  places = rides.map(it => pose_of(it, world).at)
  for ride in rides.sorted_by(it => -Int(it.leg.lane)) {
    (pose, arc) = (pose_of(ride, world), world.web.links[ride.leg.pod.course.link].arc)
    along = arc.nearest(pose.at) + 7
    if ride.seat > 0 or pose.stance.lane < 5 or pose.at.length() > 400 { continue }
    place = arc.point(along, lane_offset(pose.stance.lane) + 0.45)
    if 40 < along < arc.length - 40 and places.all(it => (it - place).length() > 5) { return place }
  }

  panic("no train is in an outer lane")
}

test "from close up, a train in the outermost lane has deck under it, and no roof" {
  set_time_limit(720s)
  tab = open_with_gpu()
  wait(4600ms)
  tab.click("Pause")
  place = ahead_in_outer_lane(twin_world(ticks_in(5500ms)))
  camera = look_closely(tab, place)
  draw_frame(tab)
  (seen, deck) = (color_of(tab, place, camera), guideways.deck.to_srgb() * 255)
  expect (vec3(F32(seen.r), F32(seen.g), F32(seen.b)) - vec3(deck.r, deck.g, deck.b)).length() < 2
}

test "Show all shows the whole web, even if it's pressed before the GPU has started" {
  set_time_limit(720s)
  tab = open_with_gpu(is_gpu_late: true)
  tab.click("Pause")
  tab.click("Show all")
  expect tab.is_visible("This page needs WebGPU.")
  wait(5s)
  draw_frame(tab)

  // Eddies fills the width that's left beside the panel.
  expect lit_spots(tab, 310) >= 3 and lit_spots(tab, 750) >= 3 and lit_spots(tab, 160) == 0
}

// Counts the bright pixels in a row of 40 spots, which starts at `left`, halfway down the window.
fn lit_spots(tab: BrowserTab, left: Int) -> Int {
  List
    .filled_by(40, k => tab.color_at(css("canvas"), F64(left + 3 * k), 300))
    .count(color => color.r + color.g + color.b > 200)
}

// Whether a guideway's curbs are on both sides of a spot, and so its deck runs across through it.
fn has_deck_across(tab: BrowserTab, spot: Vec2, zoom: F32) -> Bool {
  [-1.0, 1.0].all(side => {
    y = F64(spot.y) + side * F64(guideways.half_width * zoom)
    bluest_near(tab, F64(spot.x), y) > bluest_near(tab, F64(spot.x), y + side * 12) + 8
  })
}

// In a window of 1280 by 800, the grid is 712 cells high with its decks, and has 667 pixels between
// the top and the hint. So it's about 940 pixels wide, and is centered to the right of the panel.
fn shows_grid_fitted(tab: BrowserTab) -> Bool {
  (panel, hint) = (tab.bounding_box(css(".panel")), tab.bounding_box(css(".hint")))
  middle = vec2(F32(panel.x + panel.width + 1280), F32(hint.y)) / 2
  zoom = F32(hint.y - 32) / (700 + 2 * guideways.half_width)
  expect 1000 * zoom > 700 and F64(middle.x - 500 * zoom) > panel.x + panel.width
  draw_frame(tab)
  [vec2(-490, -280), vec2(490, -280), vec2(-490, 280), vec2(490, 280)].all(
    corner => has_deck_across(tab, middle + corner * zoom, zoom)
  )
}

test "a link opens running and fitted to the window, and Show all fits it again" {
  set_time_limit(720s)
  tab = open_with_gpu(harbor_link(), width: 1280, height: 800)
  tab.click("Pause")
  expect pods_out(tab) > 5000 and shows_grid_fitted(tab)

  while tab.is_enabled("Zoom out") { tab.click("Zoom out") }
  wait(3s)
  expect not shows_grid_fitted(tab)
  tab.click("Show all")
  wait(3s)
  expect shows_grid_fitted(tab)

  // A design opens that way too.
  drag(tab, [vec2(600, 400), vec2(700, 450), vec2(900, 500)])
  pick(tab, "Duplicate")
  tab.type("Web", "Blank")
  wait(1s)
  tab.type("Web", "Harbor")
  wait(3s)
  expect shows_grid_fitted(tab)
}

test "a link's limit holds from the first frame, through the head start" {
  set_time_limit(720s)
  tab = open_with_gpu(harbor_link(limit: 16))

  // The last reading was taken 14 ticks ago.
  var world = World(Layout.blank.build())
  world.follow(grid_plan())
  for _ in 0..head_start_ticks + 25 { world.step(120, 16) }
  totals = world.fleet.totals
  expect pods_out(tab) == totals.pods and readings(tab)[1] == totals.typical_train().to_fixed(0)
  expect world.fleet.rides.filter_map(it => it?.train_size).max() == 16
  expect not tab.screen().contains("Hurrying")
}

test "the pods run on through the first step, Undo and Redo" {
  set_time_limit(720s)
  tab = open_with_gpu()
  tab.click("Draw")
  drag(tab, [vec2(300, 150), vec2(800, 400)])
  for button in ["Undo", "Redo"] {
    wait(600ms)
    expect pods_out(tab) > 44_000 and tab.value("Web") == "design/Eddies 1"
    tab.click(button)
  }
}

test "the dial turns trains into sparks, and the panel says what that costs" {
  set_time_limit(720s)
  tab = open_with_gpu()
  expect tab.texts(css(".dial strong")) == ["20 s"]

  // The last reading was taken 14 ticks ago.
  world = twin_world(25)
  rides = world.fleet.rides.filter_map(it => it)
  stood = rides.sum(it => {
    since_stopping = world.traffic.now - turn_cells - it.leg.pod.due - it.leg.berth
    it.leg.pod.waited + min(max(since_stopping, 0), it.leg.wait)
  })

  count = F64(rides.size)
  expect readings(tab) == [
    "{rides.size.with_commas()} of 50,000",
    (F64(rides.sum(it => it.train_size)) / count).to_fixed(0),
    "{(70 * F64(rides.count(it => it.seat > 0)) / count).to_fixed(0)}%",
    "{(F64(stood) / count / 30).to_fixed(1)} s",
  ]
  expect rides.count(it => it.train_size >= 30) > rides.size / 2

  tab.type("Patience", "0")
  tab.click("Fast forward")
  wait(1s)
  expect tab.has_text(css(".hint"), "Hurrying")
  wait(14s)
  expect not tab.screen().contains("Hurrying")
  expect readings(tab)[1..] == ["2", "16%", "0.0 s"]

  tab.click("Pause")
  paused = readings(tab)
  wait(3s)
  expect readings(tab) == paused
}

test "the limit stays when the web changes, and trains grow and break up under it as they run" {
  set_time_limit(720s)
  tab = open_with_gpu()
  expect chosen_limit(tab) == ["160"]
  tab.type("Web", "Blank")
  tab.click("8 pods")
  tab.type("Web", "Eddies")
  tab.click("Fast forward")
  wait(15s)
  expect chosen_limit(tab) == ["8"] and readings(tab)[1..3] == ["7", "60%"]
  expect not tab.screen().contains("Hurrying")

  tab.click("40 pods")
  wait(400ms)
  expect tab.has_text(css(".hint"), "Hurrying") and pods_out(tab) > 47_000
  wait(10s)
  expect readings(tab)[1].to_int() is some(typical) and 25 < typical <= 40

  tab.click("2 pods")
  wait(400ms)
  expect tab.has_text(css(".hint"), "Hurrying") and pods_out(tab) > 47_000
  wait(10s)
  expect readings(tab)[1] == "2"
  expect tab.is_disabled("Undo") and chosen(tab) == "Eddies" and menu(tab) == []
}

test "each limit can be chosen with the keys alone, and the help explains them" {
  tab = open_tab("/")
  tab.type("Web", "Blank")
  tab.focus("Patience")
  for k, limit in ["2", "4", "8", "16", "40", "160"] {
    tab.press("tab")
    tab.press(if k % 2 == 0 { "enter" } else { "space" })
    expect chosen_limit(tab) == [limit]
  }

  expect tab.is_disabled("Undo") and chosen(tab) == "Blank"
  tab.press("?")
  expect tab.has_text(css("dialog"), "Longest train is the most pods that a train may have.")
}

test "the longest train is in view and clear of the other controls, the card and Show all's grid" {
  set_time_limit(720s)
  (width, height) = each((1280, 800), (390, 800), (800, 390))
  tab = open_with_gpu(harbor_link(), width: width, height: height)
  tab.click("Pause")

  // From this far out, a pod is within reach of the crosshair.
  press_keys(tab, "- - - enter")
  wait(400ms)
  box = tab.bounding_box(css(".limit"))
  others = tab.bounding_boxes(css(".dial, .readings, .pod-card, {footer_controls}"))
  expect others.size == 6
  expect_clear(box, others, width, height)
  expect tab.bounding_boxes(css(".limit button")).all(it => it.width >= 24 and it.height >= 24)

  // The eraser finds nothing under the control, though it does in the middle of the window.
  tab.click("Show all")
  wait(3s)
  tab.click("Erase")
  y = F32(box.y + box.height / 2)
  drag(tab, [vec2(2, y), vec2(F32(box.x + box.width), y)])
  expect tab.is_disabled("Undo")
  drag(tab, [vec2(2, F32(height / 2 + 50)), vec2(F32(width - 2), F32(height / 2))])
  expect tab.is_enabled("Undo")
}

test "each notch of the dial says how many seconds it gives" {
  tab = open_tab("/")
  for notch, seconds in "0 0.2 0.5 1 2 3 4 6 8 10 12 15 20 25 30".split(' ').list() {
    tab.type("Patience", "{notch}")
    expect tab.texts(css(".dial strong")) == ["{seconds} s"]
  }
}

test "the dial turns by hand, but not across the gap at its bottom" {
  tab = open_tab("/")
  tab.resize(900, 600)
  tab.point_at(css(".dial svg"), 0, -45)
  tab.pointer_down()
  expect tab.texts(css(".dial strong")) == ["6 s"]
  for (x, y) in [(45.0, 0.0), (10.0, 45.0), (-10.0, 45.0)] { tab.point_at(css(".dial svg"), x, y) }

  expect tab.texts(css(".dial strong")) == ["30 s"]
}

test "the panel says that a small web would get more pods with more guideways" {
  set_time_limit(720s)
  advice = "More guideways would bring out more pods."
  tab = open_with_gpu()
  expect readings(tab)[0].ends_with(" of 50,000") and not tab.is_visible(advice)

  tab.resize(1700, 800)
  tab.click("Pause")
  tab.type("Web", "Blank")
  wait(3s)
  for line in small_grid() { drag(tab, line.map(place => place + vec2(850, 400))) }
  tab.click("Fast forward")
  wait(20s)
  expect 14_000 < pods_out(tab) < 16_000 and tab.is_visible(advice)

  tab.type("Web", "Eddies")
  wait(1s)
  expect 0 < pods_out(tab) < 30_000 and not tab.is_visible(advice)
}

// The most blue that there is in a short column of pixels, which is enough to find a thin curb.
fn bluest_near(tab: BrowserTab, x: F64, y: F64) -> Int {
  List.filled_by(5, k => tab.color_at(css("canvas"), x, y + F64(k - 2)).b).max() else 0
}

test "pods come to a guideway that's drawn, and leave one that's erased" {
  set_time_limit(720s)
  tab = open_with_gpu()
  tab.type("Web", "Blank")
  tab.click("Pause")
  wait(2s)
  tab.point_at(css("canvas"), 400, 200)
  tab.pointer_down()
  tab.point_at(css("canvas"), 640, 200)
  draw_frame(tab)
  expect shows(tab.color_at(css("canvas"), 520, 200), hand.pencil_color)

  curb = 200 + F64(guideways.half_width)
  ground = bluest_near(tab, 520, curb)
  tab.pointer_up()
  draw_frame(tab)
  expect bluest_near(tab, 520, curb) > ground + 20 and pods_out(tab) == 0

  tab.click("Fast forward")
  wait(1s)
  expect pods_out(tab) > 5

  tab.click("Erase")
  drag(tab, [vec2(520, 150), vec2(520, 250)])
  draw_frame(tab)
  closing = tab.color_at(css("canvas"), 500, curb)
  expect closing.r > closing.b

  wait(6s)
  draw_frame(tab)
  expect bluest_near(tab, 520, curb) == ground and pods_out(tab) == 0

  tab.click("Undo")
  wait(1s)
  draw_frame(tab)
  expect bluest_near(tab, 520, curb) > ground + 20 and pods_out(tab) > 5
}

test "a stroke is joined where it crosses, and the page says when a piece is left out" {
  set_time_limit(720s)
  notice = "A piece of your line was left out, as there's no room for its junctions."
  tab = open_with_gpu()
  tab.type("Web", "Blank")
  tab.click("Pause")
  wait(2s)
  across = [vec2(400, 200), vec2(640, 200)]
  drag(tab, across)
  draw_frame(tab)
  deck = bluest_near(tab, 520, 200)

  // The crossing is close to the stroke's start, and its station lights up the deck.
  drag(tab, [vec2(520, 160), vec2(520, 300)])
  drag(tab, across)
  draw_frame(tab)
  expect bluest_near(tab, 520, 200) > deck + 30 and not tab.is_visible(notice)

  // This stroke's loop is too small to build.
  ground = bluest_near(tab, 450, 350 + F64(guideways.half_width))
  drag(tab, [vec2(400, 350), vec2(625, 350), vec2(625, 325), vec2(600, 325), vec2(600, 450)])
  draw_frame(tab)
  expect tab.is_visible(notice)
  expect bluest_near(tab, 450, 350 + F64(guideways.half_width)) > ground + 20
}

test "the page says when the map is full, and erasing makes room" {
  set_time_limit(720s)
  notice = "This map is full. Erase some guideways to make room."
  tab = open_with_gpu()
  tab.click("Pause")
  tab.type("Web", "Blank")
  wait(1s)
  tab.click("Show all")
  wait(3s)
  for y in 20..480 by 13 { drag(tab, [vec2(300, F32(y)), vec2(850, F32(y))]) }
  for x in 310..700 by 13 {
    wait(200ms)
    if not tab.is_visible(notice) { drag(tab, [vec2(F32(x), 470), vec2(F32(x), 20)]) }
  }

  expect tab.is_visible(notice)

  wait(20s)
  tab.click("Erase")
  drag(tab, [vec2(320, 200), vec2(420, 200)])
  tab.click("Draw")
  drag(tab, [vec2(330, 200), vec2(400, 200)])
  wait(1s)
  expect tab.count(css(".toast")) == 0
}

test "a web that couldn't be saved isn't thrown away without asking" {
  set_time_limit(720s)
  question = "Throw away your changes?"
  tab = open_with_gpu()
  tab.set_storage_full(true)
  tab.type("Web", "Blank")
  wait(2s)
  expect not tab.is_visible(question)
  drag(tab, [vec2(400, 200), vec2(640, 200)])
  wait(1s)

  tab.press_in("Web", "home")
  expect tab.is_visible(question)
  tab.click("Keep them")
  wait(1s)
  expect tab.value("Web") == "design/My web 1" and 0 < pods_out(tab) < 500

  tab.click("Pause")
  tab.type("Web", "Cobweb")
  tab.click("Throw away")
  wait(1s)
  expect tab.value("Web") == "cobweb" and pods_out(tab) == 0

  // There's nothing to lose until something has been erased.
  tab.click("Erase")
  drag(tab, [vec2(850, 100)])
  wait(1s)
  tab.type("Web", "Sunflower")
  wait(1s)
  expect tab.value("Web") == "sunflower" and not tab.is_visible(question)

  tab.click("Erase")
  drag(tab, [vec2(400, 300), vec2(500, 300)])
  wait(1s)
  tab.reload()
  expect tab.browser_messages() == ["Leave site?"]
}

fn ground_color(tab: BrowserTab, k: Int) -> TestColor {
  tab.color_at(css("canvas"), F64(20 + 40 * k), 30)
}

test "a tap follows a pod to the end of its trip" {
  set_time_limit(720s)
  tab = open_with_gpu()
  tab.click("Pause")
  world = twin_world(ticks_in(900ms))
  ride = world.fleet.rides.filter_map(it => it).first_where(it => {
    pose = pose_of(it, world)
    is_under_way = world.traffic.now > it.leg.pod.due + it.leg.berth + it.leg.wait + 40
    it.is_last() and it.seat > 0 and is_under_way and pose.presence == 1 and pose.at.length() < 100
  }) else panic("no pod is about to arrive")

  spot = spot_of(pose_of(ride, world).at, first_view)
  drag(tab, [spot])
  wait(2s)
  draw_frame(tab)
  waited = (F64(ride.leg.pod.waited + ride.leg.wait) / 30).to_fixed(1)
  expect tab.texts(css(".pod-card h2, .pod-card p")) == [
    "Pod {(ride.leg.pod.id + 1).with_commas()}",
    "Number {ride.seat + 1} in a train of {ride.train_size}",
    "1 junction to go",
    "Waited {waited} s of 20 s",
  ]
  expect shows(tab.color_at(css("canvas"), 450 + F64(ride_along.ring_radius), 300), shading.white)

  // The camera goes with the pod, so the ground slides by.
  ground = List.filled_by(20, k => ground_color(tab, k))
  tab.click("Slow motion")
  draw_frame(tab)
  expect List.filled_by(20, k => k).count(k => ground[k] != ground_color(tab, k)) >= 5

  tab.click("Fast forward")
  wait(3s)
  expect tab.is_visible("Your pod has arrived. It waited {waited} s in all.")
  expect tab.count(css(".pod-card")) == 0
}

test "a followed pod's card says that it's joining, then waiting, and then gives its place" {
  set_time_limit(720s)
  tab = open_with_gpu()
  tab.click("Pause")
  world = twin_world(ticks_in(900ms))
  ride = world.fleet.rides.filter_map(it => it).first_where(it => {
    (pose, to_berth) = (pose_of(it, world), -it.since_berth(world.traffic.now))
    10 < to_berth < 40 and 15 < it.leg.wait < 40 and it.seat > 0 and pose.at.length() < 100
  }) else panic("no pod is about to wait")

  drag(tab, [spot_of(pose_of(ride, world).at, first_view)])
  wait(400ms)
  tab.click("Play")
  var said = List<Text>()
  for _ in 0..20 {
    line = tab.texts(css(".pod-card p"))[0]
    if not said.has(line) and said.size < 3 { said.push(line) }
    wait(200ms)
  }

  expect said == [
    "Joining a train of {ride.train_size}",
    "Waiting for a train of {ride.train_size} to fill",
    "Number {ride.seat + 1} in a train of {ride.train_size}",
  ]
}

test "a crowd's station lights up, and its pods are white" {
  set_time_limit(720s)
  tab = open_with_gpu()
  tab.type("Patience", "14")
  tab.type("Web", "Blank")
  wait(2s)
  drag(tab, [vec2(400, 200), vec2(640, 200)])
  tab.click("Crowd")
  drag(tab, [vec2(650, 210)])
  wait(3s)
  draw_frame(tab)
  expect tab.color_at(css("canvas"), 645, 200).g > 120

  // Pods keep to the right, so those that are bound for the festival are on the lower side.
  expect white_spots(tab, 201) >= 10 and white_spots(tab, 195) == 0
}

// Counts the white pixels in a band along the guideway that the test above draws.
fn white_spots(tab: BrowserTab, top: Int) -> Int {
  List
    .filled_by(80, k => tab.color_at(css("canvas"), F64(440 + 2 * k), F64(top + k % 4)))
    .count(color => min(color.r, min(color.g, color.b)) > 190)
}

test "the keys turn the dial, change the tool and open the help" {
  tab = open_tab("/")
  tab.press("[")
  tab.press("d")
  expect tab.texts(css(".dial strong")) == ["15 s"]
  expect tab.is_visible("Drag to draw a guideway. It joins any that it crosses.")

  tab.press("?")
  expect tab.is_visible("Pause or play") and tab.is_focused(css("dialog h2"))
  tab.click("Close")
  expect not tab.is_visible("Pause or play")
}

test "every tool can be used with the keys alone" {
  set_time_limit(720s)
  tab = open_with_gpu()
  tab.type("Patience", "0")
  tab.type("Web", "Blank")
  wait(3s)
  drag(tab, [vec2(330, 300), vec2(570, 300)])

  // An arrow moves the view by a tenth of the window.
  for tool in Tool.all.reversed() {
    tab.click(tool.label)
    match tool {
      :crowd => {
        press_keys(tab, "right enter left")
        draw_frame(tab)
        expect tab.color_at(css("canvas"), 575, 300).g > 120
      }
      :erase => {
        expect pods_out(tab) > 0
        press_keys(tab, "up enter down down enter up")
        wait(20s)
        expect pods_out(tab) == 0
      }
      :draw => {
        // Escape gives up a line, and so does choosing another tool.
        press_keys(tab, "enter left escape enter left l d enter escape")
        wait(2s)
        expect pods_out(tab) == 0
        press_keys(tab, "enter right right right down enter left")
        wait(8s)
        expect pods_out(tab) > 5
      }
      :look => {
        press_keys(tab, "enter")
        wait(200ms)
        expect tab.count(css(".pod-card")) == 1
      }
    }
  }

  // On a phone, the card is clear of the controls.
  tab.resize(360, 740)
  expect_card_clear(tab, 360, 740)
}

test "the controls fit on a phone, and leave room for the world" {
  tab = open_tab("/")
  tab.resize(360, 740)
  (panel, toolbar) = (tab.bounding_box(css(".panel")), tab.bounding_box(css(".toolbar")))
  expect_controls_clear(tab, 360, 740)
  expect toolbar.y - (panel.y + panel.height) > 440
}

test "with a mouse, no control covers another or leaves the window, in seven sizes of window" {
  set_time_limit(120s)
  tab = open_tab("/")
  for (width, height) in [
    (320, 640), (360, 740), (600, 900), (740, 360), (768, 1024), (861, 600), (1081, 700),
  ] {
    tab.resize(width, height)
    expect_controls_clear(tab, width, height)
  }
}

test "on a phone that's on its side, the toolbar is one row" {
  tab = open_tab("/")
  tab.resize(740, 360)
  expect tab.bounding_box(css(".toolbar")).height < 60
}
