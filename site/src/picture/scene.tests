// What the page's picture shows of the pods, read back pixel by pixel.
import shading { Rgb, Vec2, direction, vec2, vec3 }
import test_tabs { BrowserTab, css, wait }
import ../camera { Camera, closest_zoom }
import ../fleet { turn_cells }
import ../pages { drag, draw_frame, first_view, open_with_gpu }
import ../pixels { color_of, likeness, shows }
import ../twin { pose_of, ticks_in, twin_world }
import ../world { World }
import ../worlds { usual_patience }
import ./districts { district_color }
import ./guideways
import ./motion { Pose }
import ./path { lane_offset }

with test_tabs

// Takes 50 pods that are in view, and counts those that the page shows in the right place and
// color. From this far, some are always hidden by their neighbors.
fn pods_seen(tab: BrowserTab, world: World) -> Int {
  var tried = 0, seen = 0
  for ride in world.fleet.rides.filter_map(it => it) {
    at = pose_of(ride, world).at
    if not first_view.lens(900).shows(at, -5) { continue }
    seen += Int(
      shows(color_of(tab, at), district_color(world.web.junctions[ride.leg.pod.destination].at))
    )
    tried += 1
    if tried == 50 { break }
  }

  seen
}

test "it opens with pods on the guideways, and draws them again after losing the GPU" {
  set_time_limit(720s)
  tab = open_with_gpu()
  draw_frame(tab)

  var world = twin_world(ticks_in(1300ms))
  expect pods_seen(tab, world) >= 25

  // The ground inside a circle is dim, and has roofs on it.
  ground = List.filled_by(40, k => color_of(tab, vec2(67, 105) + direction(F32(k)) * 70).b)
  expect ground.all(blue => 15 < blue < 60) and Set.of(ground).size > 3

  tab.lose_gpu(missing_for: 1s)
  wait(3s)
  draw_frame(tab)
  expect pods_seen(tab, world) < 15
  for _ in 0..ticks_in(3400ms) { world.step(usual_patience) }
  expect pods_seen(tab, world) >= 25
}

// A pod that's turning at a junction. Those that came by one link and lane are one train.
data Turner { train: (Size, Size), pose: Pose, color: Rgb }

fn turners_in(world: World) -> List<Turner> {
  world.fleet.rides.filter_map(shown => {
    ride = try shown
    (before, pose) = (try ride.before, pose_of(ride, world))
    if world.traffic.now - ride.leg.pod.due > 2 * turn_cells or pose.at.length() > 400 {
      return none
    }

    color = district_color(world.web.junctions[ride.leg.pod.destination].at)
    Turner { train: (before.link, before.lane), pose, color }
  })
}

fn gap(a: Turner, b: Turner) -> F32 { (a.pose.at - b.pose.at).length() }

// The overlapping pods of the two trains that have the most. Each pair is of unlike colors, and has
// no third train near it.
fn longest_crossing(turners: [Turner]) -> List<(Turner, Turner)> {
  var crossings = Map<((Size, Size), (Size, Size)), List<(Turner, Turner)>>()
  for a in turners {
    near = turners.filter(it => it.train != a.train and gap(a, it) < 1.5)
    b = near.first_where(it => a.train < it.train and gap(a, it) < 0.5) else continue
    is_unlike =
      vec3(a.color.r - b.color.r, a.color.g - b.color.g, a.color.b - b.color.b).length() > 0.5
    if is_unlike and near.all(it => it.train == b.train) {
      crossings.get_or_insert((a.train, b.train), []).push((a, b))
    }
  }

  crossings.values().max_by(pairs => pairs.size) else panic("no trains cross")
}

// Pans and zooms in from the opening view, and returns the camera that the page then has.
fn look_closely(tab: BrowserTab, place: Vec2) -> Camera {
  shift = (place * first_view.zoom).map(shading.round)
  for _ in 0..4 {
    drag(tab, [vec2(590, 250), vec2(590, 200), vec2(590, 250) - shift / 4])
  }

  for _ in 0..4 { tab.click("Zoom in") }
  wait(4s)
  Camera { ..first_view, center: shift / first_view.zoom, zoom: closest_zoom }
}

// How bright a pod's roof is, compared with its color.
fn light_on(tab: BrowserTab, camera: Camera, pod: Turner) -> F32 {
  (seen, hue) = (color_of(tab, pod.pose.at - pod.pose.heading * 0.1, camera), pod.color.to_srgb())
  F32(seen.r + seen.g + seen.b) / 255 / (hue.r + hue.g + hue.b)
}

test "where two trains cross, one is on top all the way, and casts its shadow on the other" {
  set_time_limit(720s)
  tab = open_with_gpu()
  wait(800ms)
  tab.click("Pause")
  turners = turners_in(twin_world(ticks_in(1700ms)))
  pairs = longest_crossing(turners)
  expect pairs.size >= 4
  camera = look_closely(tab, pairs[0].0.pose.at)
  draw_frame(tab)

  first_is_on_top = pairs.map(((a, b)) => {
    seen = color_of(tab, a.pose.at.mix(b.pose.at, 0.5), camera)
    likeness(seen, a.color) > likeness(seen, b.color)
  })

  expect Set.of(first_is_on_top).size == 1

  // The middle of a roof is fully lit, unless the other train is right beside it.
  (upper, lower) = if first_is_on_top[0] { pairs[0] } else { (pairs[0].1, pairs[0].0) }
  (above, below) =
    (turners.filter(it => it.train == upper.train), turners.filter(it => it.train == lower.train))
  shaded =
    below.filter(pod => above.all(it => gap(pod, it) > 0.6) and above.any(it => gap(pod, it) < 0.8))
  expect not shaded.is_empty()
  for pod in shaded { expect light_on(tab, camera, pod) < 0.85 }
  for (a, b) in pairs {
    expect light_on(tab, camera, if first_is_on_top[0] { a } else { b }) > 0.95
  }
}

// A place on a link's outermost lane, between its rail and its curb, just ahead of a train that's
// in it. It's beyond the ordinary deck, and too far from any pod to be lit by one.
fn ahead_in_outer_lane(world: World) -> Vec2 {
  rides = world.fleet.rides.filter_map(it => it)
  places = rides.map(it => pose_of(it, world).at)
  for ride in rides.sorted_by(it => -Int(it.leg.lane)) {
    (pose, arc) = (pose_of(ride, world), world.web.links[ride.leg.pod.course.link].arc)
    along = arc.nearest(pose.at) + 7
    if ride.seat > 0 or pose.stance.lane < 5 or pose.at.length() > 400 { continue }
    place = arc.point(along, lane_offset(pose.stance.lane) + 0.45)
    if 40 < along < arc.length - 40 and places.all(it => (it - place).length() > 5) { return place }
  }

  panic("no train is in an outer lane")
}

test "from close up, a train in the outermost lane has deck under it, and no roof" {
  set_time_limit(720s)
  tab = open_with_gpu()
  wait(4600ms)
  tab.click("Pause")
  place = ahead_in_outer_lane(twin_world(ticks_in(5500ms)))
  camera = look_closely(tab, place)
  draw_frame(tab)
  (seen, deck) = (color_of(tab, place, camera), guideways.deck.to_srgb() * 255)
  expect (vec3(F32(seen.r), F32(seen.g), F32(seen.b)) - vec3(deck.r, deck.g, deck.b)).length() < 2
}

// Counts the white pixels in a band along the guideway that the next test draws.
fn white_spots(tab: BrowserTab, top: Int) -> Int {
  List
    .filled_by(80, k => tab.color_at(css("canvas"), F64(440 + 2 * k), F64(top + k % 4)))
    .count(color => min(color.r, min(color.g, color.b)) > 190)
}

test "a crowd's station lights up, and its pods are white" {
  set_time_limit(720s)
  tab = open_with_gpu()
  tab.type("Patience", "14")
  tab.type("Web", "Blank")
  wait(2s)
  drag(tab, [vec2(400, 200), vec2(640, 200)])
  tab.click("Crowd")
  drag(tab, [vec2(650, 210)])
  wait(3s)
  draw_frame(tab)
  expect tab.color_at(css("canvas"), 645, 200).g > 120

  // Pods keep to the right, so those that are bound for the crowd's station are on the lower side.
  expect white_spots(tab, 201) >= 10 and white_spots(tab, 195) == 0
}
