// What the limit on a train's length does to a whole world.
import ./map/layouts { Layout }
import ./map/samples { grid_plan }
import ./rules/party { Limit }
import ./watcher { Watcher }
import ./world { World, seconds_in }
import ./worlds { train_of, two_minutes, usual_patience }

// Returns the size of the longest train that any pod's card would have spoken of.
fn run_two_minutes(edit world: World, limit: Limit) -> Int {
  var longest = 0
  for _ in 0..two_minutes {
    for id in world.step(usual_patience, limit) {
      longest = max(longest, world.fleet.rides[id]?.train_size else panic("no ride"))
    }
  }

  longest
}

// "Typical train", "Drag saved" and "Wait so far".
fn figures(world: World) -> Text {
  (totals, wait) = (world.fleet.totals, seconds_in(world.fleet.average_wait()))
  "{totals.typical_train().to_fixed(0)}, {(totals.drag_saved() * 100).to_fixed(0)}%, {wait.to_fixed(1)} s"
}

test "two minutes on Eddies show how much of the saving is left at each limit" {
  set_time_limit(600s)
  (limit, longest, expected) = each(
    (Limit(160), 138, "54, 68%, 6.1 s"),
    (Limit(16), 16, "14, 65%, 1.5 s"),
    (Limit(2), 2, "2, 32%, 0.1 s"),
  )

  var world = World(Layout.eddies.build())
  expect run_two_minutes(edit world, limit) == longest and figures(world) == expected
}

test "trains that were held to 8 grow again when the limit goes up to 40" {
  set_time_limit(600s)
  var world = World(Layout.eddies.build())
  expect run_two_minutes(edit world, 8) == 8 and figures(world) == "7, 60%, 0.6 s"
  expect run_two_minutes(edit world, 40) == 40 and world.fleet.totals.typical_train() > 25
}

// No pod has another train's in the three cells ahead of it.
fn expect_clear_cells(watcher: Watcher) {
  trains = Map.of(watcher.seen.filter_map(it => it), it => {
    lane = if it.cell < it.ride.leg.berth { it.ride.leg.entry_lane } else { it.ride.leg.lane }
    ((it.link, lane, it.cell), train_of(it.ride))
  })

  for (link, lane, cell), train in trains {
    for ahead in cell + 1..=cell + 3 {
      expect (trains.get((link, lane, ahead)) else train) == train
    }
  }
}

test "when the limit goes down, the grid's long trains break up into separate ones" {
  set_time_limit(900s)
  var watcher = Watcher(World(Layout.blank.build()), usual_patience)
  watcher.follow(grid_plan())
  watcher.watch(1100)
  expect watcher.world.fleet.totals.typical_train() > 30

  limit: Limit = each(2, 16)
  watcher.limit = limit
  for _ in 0..30 {
    watcher.watch(47)
    expect_clear_cells(watcher)
  }

  rides = watcher.world.fleet.rides.filter_map(it => it)
  expect rides.size > 10_000 and rides.all(it => it.train_size <= limit)
  watcher.finish(within: 8000)
}
