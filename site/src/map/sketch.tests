import random
import shading { direction, vec2 }
import ./inspection { guideways_of, networks, outline, unjoined_crossings }
import ./layouts { Layout }
import ./routes { Routes }
import ./samples { random_place, random_stroke }
import ./web { Link }

fn open_guideways(web: Web) -> Int { web.links.count(link => link.is_open()) / 2 }

fn crossroads() -> Web {
  var web = Web()
  expect draw(edit web, [vec2(-120, 0), vec2(120, 0)]) == :whole
  expect draw(edit web, [vec2(20, -100), vec2(20, 100)]) == :whole
  web
}

test "two strokes that cross are joined where they do" {
  web = crossroads()
  expect open_guideways(web) == 4
  expect web.junction_near(vec2(20, 0), 1) is not none

  from_west = web.link_near(vec2(-100, 0), 1) else panic("no guideway")
  south = web.junction_near(vec2(20, 100), 5) else panic("no junction")
  expect Routes.of(web).path(from_west, south).map(link => Int(web.links[link].cells)) == [140, 100]
}

test "a guideway follows a curved stroke, and a loop closes" {
  var web = Web()
  circle = List.filled_by(63, k => direction(F32(k) / 10) * 200)
  expect draw(edit web, circle) == :whole
  expect circle.all(place => web.link_near(place, tolerance) is not none)
  expect web.junctions.all(junction => junction.exits.size == 2)
}

test "a speck draws nothing, and nor does going over a guideway again" {
  var web = crossroads()
  expect draw(edit web, [vec2(500, 500), vec2(510, 500)]) == :piece_left_out
  expect draw(edit web, [vec2(-120, 3), vec2(120, 2)]) == :whole
  expect open_guideways(web) == 4 and web.junctions.size == 5
}

test "the eraser closes just the guideways that it passes over" {
  var web = crossroads()
  expect not erase(edit web, [vec2(-60, 30)], 10)
  expect erase(edit web, [vec2(-60, 30), vec2(-60, -30)], 10)
  expect open_guideways(web) == 3 and web.link_near(vec2(-60, 0), 10) is none
}

test "a quick stroke of the eraser works from close up, where it's less than a cell wide" {
  var web = crossroads()
  expect erase(edit web, [vec2(-60, -2), vec2(-60, 10)], 0.7)
}

test "an eraser of any size closes each guideway that it reaches, and no other" (
  from: (i8, i8),
  to: (i8, i8),
) {
  var web = crossroads()
  radius = each(F32(0.7), 3, 16, 80)
  stroke = [from, to].map(((x, y)) => vec2(F32(x) / 9 + 10, F32(y) / 9))
  line = List.filled_by(1001, k => stroke[0].mix(stroke[1], F32(k) / 1000))
  before = guideways_of(web)
  _ = erase(edit web, stroke, radius)
  for guideway in before {
    if guideways_of(web).has(guideway) {
      expect line.all(place => guideway.arc.distance_to(place) > 0.95 * radius)
    } else {
      expect line.any(place => guideway.arc.distance_to(place) < 1.05 * radius)
    }
  }
}

test "a junction that's been erased doesn't pull a later stroke toward it" {
  var web = crossroads()
  expect erase(edit web, [vec2(0, 0)], 500)
  expect draw(edit web, [vec2(50, 10), vec2(50, 200)]) == :whole
  expect web.link_near(vec2(50, 10), 1) is not none
}

test "no scribble makes a guideway that's too short for its turns" (strokes: [[(i8, i8); 4]; 4]) {
  var web = Web()
  for stroke in strokes {
    expect draw(edit web, stroke.map(((x, y)) => vec2(F32(x), F32(y)) * 2)) != :map_full
  }

  for link in web.links {
    expect F32(link.cells) >= shortest_guideway
    expect (link.arc.point(link.arc.length) - web.junctions[link.to].at).length() < 0.1
  }
}

// The place under a pixel of a 1280 by 800 window, in the view that each web opens with.
fn on_blank(x: F32, y: F32) -> Vec2 { vec2(x - 640, y - 400) }

fn on_eddies(x: F32, y: F32) -> Vec2 { on_blank(x, y) / 1.5 }

// The guideways that run where none did before, which leaves out the halves of one that was cut.
fn additions(web: Web, before: Web) -> List<Link> {
  guideways_of(web, before.links.size).filter(it => before.link_near(it.arc.middle, 0.5) is none)
}

// The links that a pod takes from the dead end near one place to the station near another.
fn trip(web: Web, from: Vec2, to: Vec2) -> List<Link> {
  origin = web.junction_near(from, 5) else panic("no station to start at")
  destination = web.junction_near(to, 5) else panic("no station to end at")
  exit =
    web.junctions[origin].exits.first_where(it => web.links[it].is_open()) else panic("no exit")
  Routes.of(web).path(exit, destination).map(link => web.links[link])
}

test "a line across Eddies joins the rings that it runs through" {
  eddies = Layout.eddies.build()
  var web = copy eddies
  expect draw(edit web, [on_eddies(340, 280), on_eddies(1180, 280)]) == :whole
  expect unjoined_crossings(web) == []

  for crossing in [on_eddies(418, 289), on_eddies(994, 277)] {
    ring = eddies.links[eddies.link_near(crossing, 2) else panic("no ring")].arc
    ends = additions(web, eddies).flat_map(it => [it.from, it.to]).map(it => web.junctions[it].at)
    expect ends.any(end => ring.distance_to(end) < 0.1 and (end - crossing).length() < 60)
  }

  for inside in [on_eddies(560, 280), on_eddies(850, 280)] {
    expect additions(web, eddies).any(it => it.arc.distance_to(inside) < 15)
  }
}

test "a line across Eddies spans its large ring" {
  eddies = Layout.eddies.build()
  var web = copy eddies
  expect draw(edit web, [on_eddies(340, 490), on_eddies(1180, 490)]) == :whole
  expect unjoined_crossings(web) == []
  expect additions(web, eddies).any(it => it.arc.distance_to(on_eddies(740, 490)) < 15)
}

test "a stroke that starts just short of a guideway joins it" {
  var web = Web()
  expect draw(edit web, [on_blank(270, 610), on_blank(530, 250)]) == :whole
  expect draw(edit web, [on_blank(390, 360), on_blank(1010, 680)]) == :whole
  expect unjoined_crossings(web) == [] and networks(web).all(it => it == 0)
  expect not trip(web, on_blank(270, 610), on_blank(1010, 680)).is_empty()
}

test "a stroke that loops over itself joins itself, and pods turn there" {
  var web = Web()
  corners = [(350, 500), (1100, 500), (1100, 150), (700, 150), (700, 680)]
  expect draw(edit web, corners.map(((x, y)) => on_blank(F32(x), F32(y)))) == :whole
  expect unjoined_crossings(web) == []

  crossing = web.junction_near(on_blank(700, 500), 5) else panic("no junction")
  links = trip(web, on_blank(350, 500), on_blank(700, 680))
  expect links.any(link => link.to == crossing) and links.sum(link => link.cells) < 540
}

test "a plain crossroads is built whole, and drawing it again adds nothing" {
  var web = Web()
  across = [on_blank(520, 400), on_blank(760, 400)]
  expect draw(edit web, across) == :whole
    and draw(edit web, [on_blank(660, 300), on_blank(660, 500)]) == :whole
  expect open_guideways(web) == 4 and arms_near(web, on_blank(660, 400), 1) == 4

  before = copy web
  expect draw(edit web, across) == :whole and web == before
}

// How many open guideways meet at the junction that's closest to a place.
fn arms_near(web: Web, place: Vec2, within: F32) -> Int {
  junction = web.junction_near(place, within) else return 0
  web.junctions[junction].exits.count(link => web.links[link].is_open())
}

test "lines that cross at any angle are joined" {
  var web = Web()
  degrees = each(5, 8, 15, 30, 60, 90, 150, 172)
  slant = direction(F32(degrees) / 57.3) * 300
  expect draw(edit web, [vec2(-400, 0), vec2(600, 0)]) == :whole
    and draw(edit web, [slant * -1, slant]) == :whole
  expect unjoined_crossings(web) == [] and networks(web).all(it => it == 0)
  expect arms_near(web, slant, 5) == 1 and arms_near(web, slant * -1, 5) == 1

  // A shallower one passes close to the next station, and bends to that.
  if 30 <= degrees <= 150 { expect arms_near(web, Vec2.zero(), 5) == 4 }
}

test "a stroke joins each of several guideways that run close together" {
  var web = Web()
  for end in [vec2(138, 0), vec2(96, 30), vec2(138, 60)] {
    expect draw(edit web, [vec2(-end.x, end.y), end]) == :whole
  }

  expect Set.of(networks(web)).size == 3
  expect draw(edit web, [vec2(0, -200), vec2(0, 200)]) == :whole
  expect unjoined_crossings(web) == [] and networks(web).all(it => it == 0)
}

test "a short stub past a crossing is dropped, at either end of the stroke" {
  var web = Web()
  expect draw(edit web, [vec2(-120, 0), vec2(120, 0)]) == :whole
  (far, near) = (vec2(0, -200), vec2(0, F32(each(5, 30, 45))))
  expect draw(edit web, each([far, near], [near, far])) == :whole
  expect open_guideways(web) == 3 and arms_near(web, Vec2.zero(), 1) == 3
}

test "a piece that has no room to join a guideway is left out, and the rest is built" {
  var web = Web()
  expect draw(edit web, [vec2(-140, 0), vec2(140, 0)]) == :whole
  for x in -90..=90 by 60 {
    expect draw(edit web, [vec2(F32(x), 30), vec2(F32(x), 130)]) == :whole
  }

  expect draw(edit web, [vec2(0, -400), vec2(0, 300)]) == :piece_left_out
  expect unjoined_crossings(web) == []
  expect [vec2(0, -300), vec2(0, 290)].all(place => web.link_near(place, 5) is not none)

  // This one gets as far as a station beside the guideway, which isn't the same as joining it.
  expect draw(edit web, [vec2(-60, 300), vec2(-60, -10)]) == :piece_left_out
}

test "a loop or a stroke that's too small is left out" {
  var web = Web()
  expect draw(edit web, [vec2(0, 0), vec2(5, 0)]) == :piece_left_out
    and draw(edit web, []) == :whole
  expect draw(edit web, [vec2(0, 0), vec2(40, 0)]) == :piece_left_out
  expect draw(edit web, List.filled_by(63, k => direction(F32(k) / 10) * 18)) == :piece_left_out
  expect web == Web()

  expect draw(edit web, [vec2(-200, 0), vec2(25, 0), vec2(25, -25), vec2(0, -25), vec2(0, 200)])
    == :piece_left_out
  expect open_guideways(web) == 2 and arms_near(web, Vec2.zero(), 5) == 2
}

test "a stroke that doubles back is built out to its tip" {
  var web = Web()
  expect draw(edit web, [vec2(-400, 0), vec2(0, 0), vec2(F32(each(-150, -220, -300)), 30)])
    == :whole
  expect web.junction_near(Vec2.zero(), 10) is not none and unjoined_crossings(web) == []
}

test "whatever is drawn or erased, guideways cross only at junctions, and stay connected" (
  layout: Layout,
  seed: u32,
) {
  set_time_limit(120s)
  var web = layout.build(), rng = random.new(seed)
  for _ in 0..10 {
    if rng.chance(0.3) { _ = erase(edit web, [random_place(edit rng)], 40) }
    before = copy web
    expect draw(edit web, random_stroke(edit rng)) != :map_full
    expect unjoined_crossings(web, before.links.size) == []

    now = networks(web)
    for junction, network in networks(before) { expect now[junction] == now[network] }
  }
}

test "junctions stay 50 cells apart, and a stroke and its guideways within 75" (seed: u32) {
  set_time_limit(120s)
  var web = Web(), rng = random.new(seed)
  for _ in 0..10 {
    (before, stroke) = (copy web, random_stroke(edit rng))
    outcome = draw(edit web, stroke)
    expect outcome != :map_full
    line = trace_evenly(stroke)
    for place in additions(web, before).flat_map(outline) {
      expect line.any(it => (it - place).length() < 75)
    }

    if outcome is :whole { expect line.all(it => web.link_near(it, 75) is not none) }
  }

  for id, junction in web.junctions {
    expect web.is_served(id)
    expect web.junctions[..id].all(it => (it.at - junction.at).length().round() >= 50)
  }
}

test "a straight stroke on a ready-made web is nearly always built whole" {
  set_time_limit(120s)
  ready_made = each(Layout.all).build()
  var rng = random.new(1), whole = 0
  for _ in 0..100 {
    var web = copy ready_made
    start = random_place(edit rng)
    end = start + direction(F32(rng.below(360))) * F32(100 + rng.below(600))
    outcome = draw(edit web, [start, end])
    whole += Int(outcome is :whole)
    expect outcome != :map_full and unjoined_crossings(web, ready_made.links.size) == []
  }

  expect whole >= 98
}

test "a line that comes within 18 cells of an uncrowded web joins it" {
  set_time_limit(120s)
  var web = Web(), rng = random.new(each(0..100))
  while web.links.is_empty() { expect draw(edit web, random_stroke(edit rng)) != :map_full }
  (before, guideways) = (copy web, guideways_of(web))
  arc = guideways[rng.below(guideways.size)].arc
  near = arc.point(arc.length * F32(rng.float()), F32(rng.float() * 2 - 1) * 18)

  // The line starts there, ends there or has a corner there.
  (one, other) = (random_place(edit rng), random_place(edit rng))
  outcome = draw(edit web, each([near, one], [one, near], [one, near, other]))
  expect outcome != :map_full
  if outcome is :whole {
    expect networks(web).all(network => network < before.junctions.size)
  }
}

test "a stroke is cut short only if it would go over the limit, and its start is built" (
  seed: u32,
) {
  set_time_limit(120s)
  var before = Web(), rng = random.new(seed)
  for _ in 0..4 {
    expect draw(edit before, random_stroke(edit rng)) != :map_full
  }

  _ = erase(edit before, [random_place(edit rng)], 100)

  stroke = random_stroke(edit rng)
  var whole = copy before
  outcome = draw(edit whole, stroke)
  expect outcome != :map_full
  for limit in open_guideways(before)..open_guideways(whole) {
    var web = copy before
    expect draw(edit web, stroke, limit: limit) == :map_full

    // The next piece would have been a guideway, and at most two that it cut in two.
    expect limit - 3 < open_guideways(web) <= limit
    expect web.links.map(it => it.arc) == whole.links[..web.links.size].map(it => it.arc)
  }

  expect draw(edit before, stroke, limit: open_guideways(whole)) == outcome and before == whole
}
