// Which way pods really go, from the station where they come up to the one where they get off.
import shading { Vec2, direction, vec2 }
import ./draft { Draft }
import ./edits { draw, erase }
import ./keep/packing { Parcel }
import ./map/layouts { Layout }
import ./map/plan { Plan }
import ./map/web { Web }
import ./world { World, ticks_per_second }

const patience = 20 * ticks_per_second
const two_minutes = 120 * ticks_per_second

data Trip { from: Size, to: Size, links: List<Size> }

// Runs the world, and returns the trips that both began and came to their last link meanwhile.
fn trips_in(edit world: World, ticks: Int) -> ignorable List<Trip> {
  var trips = List<Trip>(), under_way = Map<Size, List<Size>>()
  for _ in 0..ticks {
    for id in world.step(patience) {
      ride = world.fleet.rides[id] else panic("no ride")
      if ride.before is none { under_way[id] = [] }
      if not under_way.has(id) { continue }
      under_way[id].push(ride.leg.pod.course.link)
      if ride.leg.is_last() and under_way.swap_remove(id) is some(links) {
        trips.push(Trip {
          from: world.web.links[links[0]].from,
          to: ride.leg.pod.destination,
          links,
        })
      }
    }
  }

  trips
}

// How many cells the trips between two places went, either way. Each length is given once.
fn lengths_between(one: Vec2, other: Vec2, trips: [Trip], web: Web) -> List<Int> {
  ends = [one, other].map(place => web.junction_near(place, 20) else panic("no station"))
  between = trips.filter(trip => ends.has(trip.from) and ends.has(trip.to))
  Set.of(between.map(trip => trip.links.sum(link => Int(web.links[link].cells)))).keys().sorted()
}

// A half circle, and a straight line between its ends.
fn bow(radius: F32) -> List<List<Vec2>> {
  curve = List.filled_by(41, k => direction(F32(k) * -3.14159 / 40) * radius)
  [curve, [vec2(radius, 0), vec2(-radius, 0)]]
}

fn plan_of(strokes: [List<Vec2>]) -> Plan {
  var draft = Draft(Plan())
  for stroke in strokes { expect draft.draw(stroke) == :whole }
  draft.plan
}

type Opening = drawn | reloaded | linked

fn open_world(strokes: [List<Vec2>], opening: Opening) -> World {
  var world = World(Web())
  match opening {
    :drawn => for stroke in strokes {
      draw(edit world, stroke)
      trips_in(edit world, 60)
    }
    :reloaded => world.follow(packing.unpack(packing.pack(plan_of(strokes))) else panic("damaged"))
    :linked => {
      link = Parcel { name: "Bow", patience: 600, limit: 160, plan: plan_of(strokes) }.pack()
      world.follow(Parcel.unpack(link)?.plan else panic("damaged"))
    }
  }

  trips_in(edit world, 20 * ticks_per_second)
  world
}

test "trips take a shortcut whenever it was drawn, and the curve once it's erased" {
  set_time_limit(120s)
  (east, west) = (vec2(85, 0), vec2(-85, 0))
  var world = open_world(each(bow(85), bow(85).reversed()), each(Opening.all))
  trips = trips_in(edit world, two_minutes)
  expect trips.size > 1000 and lengths_between(east, west, trips, world.web) == [170]

  erase(edit world, [Vec2.zero()], 16)
  trips_in(edit world, 20 * ticks_per_second)
  expect lengths_between(east, west, trips_in(edit world, 600), world.web) == [264]
}

test "a curve that has a station on it is taken only to get there" {
  set_time_limit(120s)
  (east, top, west) = (vec2(150, 0), vec2(0, -150), vec2(-150, 0))
  var world = open_world(each(bow(150), bow(150).reversed()), each(Opening.all))
  trips = trips_in(edit world, two_minutes)
  expect world.web.junction_near(Vec2.zero(), 20) is not none
  expect lengths_between(east, west, trips, world.web) == [300]
  expect lengths_between(east, top, trips, world.web) == [234]
  expect lengths_between(west, top, trips, world.web) == [234]
}

test "on Eddies, trips between two stations take the guideway of 114 cells that joins them" {
  set_time_limit(600s)
  var world = World(Layout.eddies.build())
  trips = trips_in(edit world, two_minutes)
  expect lengths_between(vec2(1342, -50), vec2(1372, 56), trips, world.web) == [114]
  expect world.fleet.totals.pods > 49_000
  expect (world.fleet.totals.drag_saved() * 100).to_fixed(0) == "68"
}
