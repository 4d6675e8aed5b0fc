import random
import shading { direction, vec2 }
import ./inspection { guideways_of, networks, unjoined_crossings }
import ./layouts { Layout }
import ./routes { Routes }
import ./web { Link }

fn open_guideways(web: Web) -> Int { web.links.count(link => link.is_open) / 2 }

fn crossroads() -> Web {
  var web = Web()
  draw(edit web, [vec2(-120, 0), vec2(120, 0)])
  draw(edit web, [vec2(20, -100), vec2(20, 100)])
  web
}

test "two strokes that cross are joined where they do" {
  web = crossroads()
  expect open_guideways(web) == 4
  expect web.junction_near(vec2(20, 0), 1) is not none

  from_west = web.link_near(vec2(-100, 0), 1) else panic("no guideway")
  south = web.junction_near(vec2(20, 100), 5) else panic("no junction")
  expect Routes.of(web).path(from_west, south).map(link => Int(web.links[link].cells)) == [140, 100]
}

test "a guideway follows a curved stroke, and a loop closes" {
  var web = Web()
  circle = List.filled_by(63, k => direction(F32(k) / 10) * 200)
  draw(edit web, circle)
  expect circle.all(place => web.link_near(place, tolerance) is not none)
  expect web.junctions.all(junction => junction.exits.size == 2)
}

test "a tap draws nothing, and nor does going over a guideway again" {
  var web = crossroads()
  draw(edit web, [vec2(500, 500), vec2(510, 500)])
  draw(edit web, [vec2(-120, 3), vec2(120, 2)])
  expect open_guideways(web) == 4 and web.junctions.size == 5
}

test "the eraser closes just the guideways that it passes over" {
  var web = crossroads()
  expect not erase(edit web, [vec2(-60, 30)], 10)
  expect erase(edit web, [vec2(-60, 30), vec2(-60, -30)], 10)
  expect open_guideways(web) == 3 and web.link_near(vec2(-60, 0), 10) is none
}

test "a junction that's been erased doesn't pull a later stroke toward it" {
  var web = crossroads()
  expect erase(edit web, [vec2(0, 0)], 500)
  draw(edit web, [vec2(50, 10), vec2(50, 200)])
  expect web.link_near(vec2(50, 10), 1) is not none
}

test "no scribble makes a guideway that's too short for its turns" (strokes: [[(i8, i8); 4]; 4]) {
  var web = Web()
  for stroke in strokes {
    draw(edit web, stroke.map(((x, y)) => vec2(F32(x), F32(y)) * 2))
  }

  for link in web.links {
    expect F32(link.cells) >= shortest_guideway
    expect (link.arc.point(link.arc.length) - web.junctions[link.to].at).length() < 0.1
  }
}

// The place under a pixel of a 1280 by 800 window, in the view that each web opens with.
fn on_blank(x: F32, y: F32) -> Vec2 { vec2(x - 640, y - 400) }

fn on_eddies(x: F32, y: F32) -> Vec2 { on_blank(x, y) / 1.5 }

// The guideways that run where none did before, which leaves out the halves of one that was cut.
fn additions(web: Web, before: Web) -> List<Link> {
  guideways_of(web, before.links.size).filter(it => before.link_near(it.arc.middle, 0.5) is none)
}

// The links that a pod takes from the dead end near one place to the station near another.
fn trip(web: Web, from: Vec2, to: Vec2) -> List<Link> {
  origin = web.junction_near(from, 5) else panic("no station to start at")
  destination = web.junction_near(to, 5) else panic("no station to end at")
  exit = web.junctions[origin].exits.first_where(it => web.links[it].is_open) else panic("no exit")
  Routes.of(web).path(exit, destination).map(link => web.links[link])
}

test "a line across Eddies joins the rings that it runs through" {
  eddies = Layout.eddies.build()
  var web = copy eddies
  draw(edit web, [on_eddies(340, 280), on_eddies(1180, 280)])
  expect unjoined_crossings(web) == []

  for crossing in [on_eddies(418, 289), on_eddies(994, 277)] {
    ring = eddies.links[eddies.link_near(crossing, 2) else panic("no ring")].arc
    ends = additions(web, eddies).flat_map(it => [it.from, it.to]).map(it => web.junctions[it].at)
    expect ends.any(end => ring.distance_to(end) < 0.1 and (end - crossing).length() < 60)
  }
}

test "a line across Eddies spans its large ring" {
  eddies = Layout.eddies.build()
  var web = copy eddies
  draw(edit web, [on_eddies(340, 490), on_eddies(1180, 490)])
  expect unjoined_crossings(web) == []
  expect additions(web, eddies).any(it => it.arc.distance_to(on_eddies(740, 490)) < 15)
}

test "a stroke that starts just short of a guideway joins it" {
  var web = Web()
  draw(edit web, [on_blank(270, 610), on_blank(530, 250)])
  draw(edit web, [on_blank(390, 360), on_blank(1010, 680)])
  expect unjoined_crossings(web) == [] and networks(web).all(it => it == 0)
  expect not trip(web, on_blank(270, 610), on_blank(1010, 680)).is_empty()
}

test "a stroke that loops over itself joins itself, and pods turn there" {
  var web = Web()
  corners = [(350, 500), (1100, 500), (1100, 150), (700, 150), (700, 680)]
  draw(edit web, corners.map(((x, y)) => on_blank(F32(x), F32(y))))
  expect unjoined_crossings(web) == []

  crossing = web.junction_near(on_blank(700, 500), 5) else panic("no junction")
  links = trip(web, on_blank(350, 500), on_blank(700, 680))
  expect links.any(link => link.to == crossing) and links.sum(link => link.cells) < 540
}

// Strokes are crowded into this many cells around the middle of the map, so that they often cross
// near a junction, another crossing or their own ends.
const playground: F32 = 350

fn random_place(edit rng: random.Rng) -> Vec2 {
  (x, y) = rng.float32_pair()
  (vec2(x, y) * 2 - 1) * playground
}

// A straight line, a zigzag, or a curve that wanders and loops.
fn random_stroke(edit rng: random.Rng) -> List<Vec2> {
  var stroke: List<Vec2> = [random_place(edit rng)]
  match rng.below(3) {
    0 => stroke.push(random_place(edit rng))
    1 => for _ in 0..4 { stroke.push(random_place(edit rng)) }
    else => {
      var heading = F32(rng.below(360)), curl: F32 = 0
      for k in 0..rng.below(100) {
        if k % 20 == 0 { curl = F32(rng.float() - 0.5) * 0.6 }
        heading += curl
        stroke.push(stroke[k] + direction(heading) * 10)
      }
    }
  }

  stroke
}

test "whatever is drawn or erased, guideways cross only at junctions, and stay connected" (
  layout: Layout,
  seed: u32,
) {
  set_time_limit(120s)
  var web = layout.build(), rng = random.new(seed)
  for _ in 0..10 {
    if rng.chance(0.3) { _ = erase(edit web, [random_place(edit rng)], 40) }
    before = copy web
    draw(edit web, random_stroke(edit rng))
    expect unjoined_crossings(web, before.links.size) == []

    now = networks(web)
    for junction, network in networks(before) { expect now[junction] == now[network] }
  }
}
