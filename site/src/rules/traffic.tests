import shading { vec2 }
import ../map/samples { merge_and_fork, sample_web }

const trunk = 4

data Trip { tick: Int, link: Size, destination: Size }

// The runs along the trunk of `merge_and_fork`, for trips that start on its two branches.
fn trunk_runs(trips: [Trip], patience: Size) -> List<Run> {
  web = merge_and_fork()
  routes = Routes.of(web)
  var traffic = Traffic(), runs = List<Run>()
  for tick in 0..1000 {
    for trip in trips.filter(trip => trip.tick == tick) {
      course = routes.course_along(trip.link, trip.destination) else panic("no way")
      traffic.release(course, trip.destination, tick + 1)
    }

    runs.append(traffic.step(web, routes, patience, usual_limit))
  }

  runs.filter(run => run.legs[0].pod.course.link == trunk)
}

fn ids_and_waits(runs: [Run]) -> List<List<(Int, Int)>> {
  runs.map(run => run.legs.map(leg => (Int(leg.pod.id), Int(leg.wait))))
}

const three_trips: List<Trip> = [
  Trip { tick: 0, link: 0, destination: 5 },
  Trip { tick: 10, link: 2, destination: 3 },
  Trip { tick: 30, link: 2, destination: 4 },
]

test "patient pods from two branches share the trunk, with the first to leave at the back" {
  expect ids_and_waits(trunk_runs(three_trips, 40)) == [[(2, 0), (0, 31), (1, 22)]]
}

test "less patient pods wait only for a near partner, and those with no patience for none" {
  expect ids_and_waits(trunk_runs(three_trips, 15)) == [[(0, 9), (1, 0)], [(2, 0)]]
  expect ids_and_waits(trunk_runs(three_trips, 0)) == [[(0, 0)], [(1, 0)], [(2, 0)]]
}

test "a pod with no partner on the way doesn't wait, however patient it is" {
  expect ids_and_waits(trunk_runs(three_trips[..1], 900)) == [[(0, 0)]]
}

test "a pod starts another trip only once it has arrived and turned around" {
  arrival = 100 + 200 + turnaround_ticks
  early = each(0, 1)
  trips = [
    Trip { tick: 0, link: 0, destination: 3 },
    Trip { tick: arrival - early, link: 0, destination: 4 },
  ]
  expect ids_and_waits(trunk_runs(trips, 0)) == [[(0, 0)], [(early, 0)]]
}

// Twenty pods set out nose to tail at tick 1, and go straight on over a trunk that's too short for
// any to stand on. They come to it at tick 101. The limit is turned down to 8 before tick
// `lowered`.
fn snake_runs(lowered: Tick) -> List<Run> {
  web = sample_web([vec2(-100, 0), vec2(0, 0), vec2(50, 0), vec2(150, 0)], [(0, 1), (1, 2), (2, 3)])
  routes = Routes.of(web)
  course = routes.course_along(0, 3) else panic("no way")
  var traffic = Traffic(), runs = List<Run>()
  for start in 1..=20 { traffic.release(course, 3, start) }
  for tick in 1..300 {
    runs.append(traffic.step(web, routes, 0, if tick < lowered { usual_limit } else { 8 }))
  }

  runs
}

fn links_and_sizes(runs: [Run]) -> List<(Int, Int)> {
  runs.map(run => (Int(run.link), Int(run.legs.size)))
}

test "a train that's over the limit comes apart at the first junction that isn't settled" {
  expect links_and_sizes(snake_runs(each(2, 101)))
    == [(0, 20), (2, 8), (2, 8), (2, 4), (4, 8), (4, 8), (4, 4)]
  expect links_and_sizes(snake_runs(102)) == [(0, 20), (2, 20), (4, 8), (4, 8), (4, 4)]
}

test "a link that's too short to couple on doesn't cut a train that's within the limit" {
  expect links_and_sizes(snake_runs(1000)) == [(0, 20), (2, 20), (4, 20)]
}

test "the parts of a train don't stop, and share a lane only if there's a part between them" {
  parts = snake_runs(2)[1..4]
  expect parts.map(run => Int(run.legs[0].lane)) == [0, 1, 0]
  for seat, leg in parts.flat_map(run => run.legs) {
    expect leg.pod.id == seat and leg.pod.due == 101 + seat and leg.wait == 0
  }
}
