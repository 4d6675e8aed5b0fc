// What the limit on a train's length does to a whole world.
import ./map/layouts { Layout }
import ./world { World, ticks_per_second }

const patience = 20 * ticks_per_second
const two_minutes = 120 * ticks_per_second

// A hash of the link, lanes, time, wait and seat of every ride that starts in two minutes.
fn fingerprint(layout: Layout, dial: Size) -> Int {
  var world = World(layout.build()), hash = 0
  for _ in 0..two_minutes {
    for id in world.step(dial) {
      ride = world.fleet.rides[id] else panic("no ride")
      (leg, pod) = (ride.leg, ride.leg.pod)
      place: List<Int> = [id, pod.course.link, pod.due, leg.entry_lane, leg.lane, leg.berth]
      for number in place + [leg.wait, ride.seat, ride.train_size, ride.level()] {
        hash = (hash * 1_000_003 + number) % 1_000_000_007
      }
    }
  }

  hash
}

// These were taken from the program as it was before the limit could be chosen.
test "at 160, pods travel exactly as they always have" {
  set_time_limit(600s)
  expect fingerprint(:eddies, patience) == 403593000
  expect fingerprint(:metropolis, 30 * ticks_per_second) == 127939909
  expect fingerprint(:cobweb, 0) == 221907152
}
