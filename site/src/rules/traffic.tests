import ../map/samples { merge_and_fork }

const trunk = 4

data Trip { tick: Int, link: Size, destination: Size }

// The runs along the trunk of `merge_and_fork`, for trips that start on its two branches.
fn trunk_runs(trips: [Trip], patience: Size) -> List<Run> {
  web = merge_and_fork()
  routes = Routes.of(web)
  var traffic = Traffic(), runs = List<Run>()
  for tick in 0..1000 {
    for trip in trips.filter(trip => trip.tick == tick) {
      course = routes.course_along(trip.link, trip.destination) else panic("no way")
      traffic.release(course, trip.destination, tick + 1)
    }

    runs.append(traffic.step(web, routes, patience))
  }

  runs.filter(run => run.legs[0].pod.course.link == trunk)
}

fn ids_and_waits(runs: [Run]) -> List<List<(Int, Int)>> {
  runs.map(run => run.legs.map(leg => (Int(leg.pod.id), Int(leg.wait))))
}

const three_trips: List<Trip> = [
  Trip { tick: 0, link: 0, destination: 5 },
  Trip { tick: 10, link: 2, destination: 3 },
  Trip { tick: 30, link: 2, destination: 4 },
]

test "patient pods from two branches share the trunk, with the first to leave at the back" {
  expect ids_and_waits(trunk_runs(three_trips, 40)) == [[(2, 0), (0, 31), (1, 22)]]
}

test "less patient pods wait only for a near partner, and those with no patience for none" {
  expect ids_and_waits(trunk_runs(three_trips, 15)) == [[(0, 9), (1, 0)], [(2, 0)]]
  expect ids_and_waits(trunk_runs(three_trips, 0)) == [[(0, 0)], [(1, 0)], [(2, 0)]]
}

test "a pod with no partner on the way doesn't wait, however patient it is" {
  expect ids_and_waits(trunk_runs(three_trips[..1], 900)) == [[(0, 0)]]
}

test "a pod starts another trip only once it has arrived and turned around" {
  arrival = 100 + 200 + turnaround_ticks
  early = each(0, 1)
  trips = [
    Trip { tick: 0, link: 0, destination: 3 },
    Trip { tick: arrival - early, link: 0, destination: 4 },
  ]
  expect ids_and_waits(trunk_runs(trips, 0)) == [[(0, 0)], [(early, 0)]]
}
