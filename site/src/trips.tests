// Which way pods really go, from the station where they come up to the one where they get off.
import random
import shading { Vec2, direction, vec2 }
import ./demand { notice_ticks }
import ./draft { Draft }
import ./edits { draw, erase }
import ./keep/packing { Parcel }
import ./map/layouts { Layout }
import ./map/plan { Plan }
import ./map/samples { random_place, random_stroke }
import ./map/web { Web }
import ./world { World, ticks_per_second }
import ./worlds { two_minutes, usual_patience }

data Trip { from: Size, to: Size, links: List<Size> }

// Runs the world, and returns the trips that both began and came to their last link meanwhile.
fn trips_in(edit world: World, ticks: Int) -> ignorable List<Trip> {
  var trips = List<Trip>(), under_way = Map<Size, List<Size>>()
  for _ in 0..ticks {
    for id in world.step(usual_patience) {
      ride = world.fleet.rides[id] else panic("no ride")
      if ride.before is none { under_way[id] = [] }
      if not under_way.has(id) { continue }
      under_way[id].push(ride.leg.pod.course.link)
      if ride.leg.is_last() and under_way.swap_remove(id) is some(links) {
        trips.push(Trip {
          from: world.web.links[links[0]].from,
          to: ride.leg.pod.destination,
          links,
        })
      }
    }
  }

  trips
}

// How many cells the trips between two places went, either way. Each length is given once.
fn lengths_between(one: Vec2, other: Vec2, trips: [Trip], web: Web) -> List<Int> {
  ends = [one, other].map(place => web.junction_near(place, 20) else panic("no station"))
  between = trips.filter(trip => ends.has(trip.from) and ends.has(trip.to))
  Set.of(between.map(trip => trip.links.sum(link => Int(web.links[link].cells)))).keys().sorted()
}

// How long the guideway at a place is. The pencil may put its ends a few cells from the stroke's.
fn length_at(place: Vec2, web: Web) -> Int {
  web.links[web.link_near(place, 10) else panic("no guideway")].cells
}

// A half circle, and a straight line between its ends.
fn bow(radius: F32) -> List<List<Vec2>> {
  curve = List.filled_by(41, k => direction(F32(k) * -3.14159 / 40) * radius)
  [curve, [vec2(radius, 0), vec2(-radius, 0)]]
}

fn plan_of(strokes: [List<Vec2>]) -> Plan {
  var draft = Draft(Plan())
  for stroke in strokes { expect draft.draw(stroke) == :whole }
  draft.plan
}

type Opening = drawn | reloaded | linked

// A world with these strokes on it, whose routes have caught up.
fn world_with(strokes: [List<Vec2>], opening: Opening) -> World {
  var world = World(Web())
  match opening {
    :drawn => for stroke in strokes {
      draw(edit world, stroke)
      trips_in(edit world, 60)
    }
    :reloaded => world.follow(packing.unpack(packing.pack(plan_of(strokes))) else panic("damaged"))
    :linked => {
      link = Parcel { name: "Bow", patience: 600, limit: 160, plan: plan_of(strokes) }.pack()
      world.follow(Parcel.unpack(link)?.plan else panic("damaged"))
    }
  }

  trips_in(edit world, 20 * ticks_per_second)
  world
}

test "trips take a shortcut whenever it was drawn, and the curve once it's erased" {
  set_time_limit(120s)
  (east, west) = (vec2(85, 0), vec2(-85, 0))
  var world = world_with(each(bow(85), bow(85).reversed()), each(Opening.all))
  (line, curve) = (length_at(Vec2.zero(), world.web), length_at(vec2(0, -85), world.web))
  trips = trips_in(edit world, two_minutes)
  expect trips.size > 1000 and lengths_between(east, west, trips, world.web) == [line]

  erase(edit world, [Vec2.zero()], 16)
  trips_in(edit world, 20 * ticks_per_second)
  expect lengths_between(east, west, trips_in(edit world, 600), world.web) == [curve]
}

test "a curve that has a station on it is taken only to get there" {
  set_time_limit(120s)
  (east, top, west) = (vec2(150, 0), vec2(0, -150), vec2(-150, 0))
  var world = world_with(each(bow(150), bow(150).reversed()), each(Opening.all))
  trips = trips_in(edit world, two_minutes)
  expect world.web.junction_near(Vec2.zero(), 20) is not none
  expect lengths_between(east, west, trips, world.web) == [300]
  for (end, halfway) in [(east, vec2(106, -106)), (west, vec2(-106, -106))] {
    expect lengths_between(end, top, trips, world.web) == [length_at(halfway, world.web)]
  }
}

test "on Eddies, trips between two stations take the guideway of 114 cells that joins them" {
  set_time_limit(600s)
  var world = World(Layout.eddies.build())
  trips = trips_in(edit world, two_minutes)
  expect lengths_between(vec2(1342, -50), vec2(1372, 56), trips, world.web) == [114]
  expect world.fleet.totals.pods > 49_000
  expect (world.fleet.totals.drag_saved() * 100).to_fixed(0) == "68"
}

// What README.md says that a turn counts for, in cells.
fn allowance(web: Web, from: Size, onto: Size) -> Int {
  (40 * web.turn_angle(from, onto).powi(2)).floor().to_int() else panic("not an angle")
}

fn cost_of(links: [Size], web: Web) -> Int {
  var cost = 0
  for k, link in links {
    cost += web.links[link].cells + if k == 0 { 0 } else { allowance(web, links[k - 1], link) }
  }

  cost
}

// The least that an open way from a station costs, up to the far end of each link that it can get
// to. This tries every turn again and again, until none helps.
fn least_costs(origin: Size, web: Web) -> Map<Size, Int> {
  open_exits = web.junctions.map(it => it.exits.filter(exit => web.links[exit].is_open()))
  var costs = Map.of(open_exits[origin], link => (link, Int(web.links[link].cells)))
  loop {
    before = copy costs
    for link, so_far in before {
      for exit in open_exits[web.links[link].to] {
        cost = so_far + allowance(web, link, exit) + web.links[exit].cells
        costs[exit] = min(cost, costs.get(exit) else cost)
      }
    }

    if costs == before { return costs }
  }
}

fn expect_best_ways(trips: [Trip], web: Web) {
  var least = Map<(Size, Size), Int>()
  for origin in Set.of(trips.map(trip => trip.from)) {
    for link, cost in least_costs(origin, web) {
      ends = (origin, web.links[link].to)
      least[ends] = min(cost, least.get(ends) else cost)
    }
  }

  for trip in trips {
    expect trip.links.all(link => web.links[link].is_open())
    expect cost_of(trip.links, web) == least[(trip.from, trip.to)]
  }
}

type Change = draw | erase | undo | run(ticks: u8)

test "however a web came to be, no new trip has a better way once the routes have caught up" (
  changes: [Change; 12],
  seed: u32,
) {
  set_time_limit(300s)
  var world = World(Web()), draft = Draft(Plan()), rng = random.new(seed)
  for change in changes {
    match change {
      :draw => draft.draw(random_stroke(edit rng))
      :erase => draft.erase([random_place(edit rng), random_place(edit rng)], 16)
      :undo => draft.undo()
      :run(ticks) => trips_in(edit world, ticks)
    }

    draft.end_step()
    world.follow(draft.plan)
  }

  // New routes are found for at least one junction in each tick, and then trips are booked ahead.
  trips_in(edit world, world.web.junctions.size + notice_ticks)
  trips = trips_in(edit world, 600)
  expect trips.is_empty() == draft.plan.guideways.is_empty()
  expect_best_ways(trips, world.web)
}

test "no trip on a ready-made web has a better way" {
  set_time_limit(600s)
  var world = World(each(Layout.all.filter(it => it is not :blank)).build())
  trips = trips_in(edit world, 1500)
  expect trips.size > 10_000
  expect_best_ways(trips, world.web)
}
