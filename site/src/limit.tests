// What the limit on a train's length does to a whole world.
import ./fleet { Ride }
import ./map/layouts { Layout }
import ./map/samples { grid_plan }
import ./rules/party { Limit }
import ./watcher { Watcher }
import ./world { World, seconds_in, ticks_per_second }

const patience = 20 * ticks_per_second
const two_minutes = 120 * ticks_per_second

// A hash of the link, lanes, time, wait and seat of every ride that starts in two minutes.
fn fingerprint(layout: Layout, dial: Size) -> Int {
  var world = World(layout.build()), hash = 0
  for _ in 0..two_minutes {
    for id in world.step(dial) {
      ride = world.fleet.rides[id] else panic("no ride")
      (leg, pod) = (ride.leg, ride.leg.pod)
      place: List<Int> = [id, pod.course.link, pod.due, leg.entry_lane, leg.lane, leg.berth]
      for number in place + [leg.wait, ride.seat, ride.train_size, ride.level()] {
        hash = (hash * 1_000_003 + number) % 1_000_000_007
      }
    }
  }

  hash
}

// These were taken from the program as it was before the limit could be chosen.
test "at 160, pods travel exactly as they always have" {
  set_time_limit(600s)
  expect fingerprint(:eddies, patience) == 403593000
  expect fingerprint(:metropolis, 30 * ticks_per_second) == 127939909
  expect fingerprint(:cobweb, 0) == 221907152
}

// Returns the size of the longest train that any pod's card would have spoken of.
fn run_two_minutes(edit world: World, limit: Limit) -> Int {
  var longest = 0
  for _ in 0..two_minutes {
    for id in world.step(patience, limit) {
      longest = max(longest, world.fleet.rides[id]?.train_size else panic("no ride"))
    }
  }

  longest
}

// "Typical train", "Drag saved" and "Wait so far".
fn figures(world: World) -> Text {
  (totals, wait) = (world.fleet.totals, seconds_in(world.fleet.average_wait()))
  "{totals.typical_train().to_fixed(0)}, {(totals.drag_saved() * 100).to_fixed(0)}%, {wait.to_fixed(1)} s"
}

// The ticket's round figures have "about 54" for the 53, and "about 1.7 s" for the 1.6 s.
test "two minutes on Eddies show how much of the saving is left at each limit" {
  set_time_limit(600s)
  (limit, longest, expected) = each(
    (Limit(160), 135, "53, 68%, 6.0 s"),
    (Limit(16), 16, "14, 65%, 1.6 s"),
    (Limit(2), 2, "2, 32%, 0.1 s"),
  )

  var world = World(Layout.eddies.build())
  expect run_two_minutes(edit world, limit) == longest and figures(world) == expected
}

test "trains that were held to 8 grow again when the limit goes up to 40" {
  set_time_limit(600s)
  var world = World(Layout.eddies.build())
  expect run_two_minutes(edit world, 8) == 8 and figures(world) == "7, 60%, 0.7 s"
  expect run_two_minutes(edit world, 40) == 40 and world.fleet.totals.typical_train() > 25
}

// A train is known by its link, its lane and when it departs.
fn train_of(ride: Ride) -> (Size, Size, Int) {
  (ride.leg.pod.course.link, ride.leg.lane, ride.leg.pod.due + ride.leg.wait - ride.seat)
}

// No pod has another train's in the three cells ahead of it.
fn expect_clear_cells(watcher: Watcher) {
  trains = Map.of(watcher.seen.filter_map(it => it), it => {
    lane = if it.cell < it.ride.leg.berth { it.ride.leg.entry_lane } else { it.ride.leg.lane }
    ((it.link, lane, it.cell), train_of(it.ride))
  })

  for (link, lane, cell), train in trains {
    for ahead in cell + 1..=cell + 3 {
      expect (trains.get((link, lane, ahead)) else train) == train
    }
  }
}

test "when the limit goes down, the grid's long trains break up into separate ones" {
  set_time_limit(900s)
  var watcher = Watcher(World(Layout.blank.build()), patience)
  watcher.follow(grid_plan())
  watcher.watch(1100)
  expect watcher.world.fleet.totals.typical_train() > 30

  limit: Limit = each(2, 16)
  watcher.limit = limit
  for _ in 0..30 {
    watcher.watch(47)
    expect_clear_cells(watcher)
  }

  rides = watcher.world.fleet.rides.filter_map(it => it)
  expect rides.size > 10_000 and rides.all(it => it.train_size <= limit)
  watcher.finish(within: 8000)
}
