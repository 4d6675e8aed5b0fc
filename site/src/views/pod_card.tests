import ../fleet { Ride, turn_cells }
import ../map/layouts { Layout }
import ../map/samples { merge_and_fork }
import ../picture/motion { Instant }
import ../world { World, ticks_per_second }
import ../worlds { train_of }

fn passenger_of(world: World, id: Size) -> Passenger? {
  Passenger.find(world, id, Instant(world.traffic.now))
}

test "the panel's wait is the average of the cards' waits, at every reading" {
  set_time_limit(600s)
  var world = World(Layout.eddies.build())
  patience = each(0, 30) * ticks_per_second
  for _ in 0..240 {
    for _ in 0..15 { world.step(patience) }
    var pods = 0, waited = 0
    for id in 0..world.fleet.rides.size {
      waited += passenger_of(world, id)?.waited else continue
      pods += 1
    }

    expect world.fleet.average_wait() == F64(waited) / F64(pods)
    expect patience > 0 or waited == 0
  }
}

test "a pod is joining a new train, then waits for it, and then has its place" {
  set_time_limit(300s)
  var world = World(Layout.eddies.build())
  for _ in 0..1000 { world.step(30 * ticks_per_second) }
  ride = world.fleet.rides.filter_map(it => it).first_where(it => {
    is_nearing = it.leg.pod.due + it.leg.berth > world.traffic.now
    is_nearing and it.train_size == 53 and it.leg.wait > 0 and it.seat == 38
  }) else panic("no such pod")

  var said = List<Text>()
  while passenger_of(world, ride.leg.pod.id) is some(passenger) and passenger.ride == ride {
    if said.last() != describe(passenger) { said.push(describe(passenger)) }
    world.step(30 * ticks_per_second)
  }

  expect said
    == ["Joining a train of 53", "Waiting for a train of 53 to fill", "Number 39 in a train of 53"]
}

// The lane and the cell that a pod has got to in the picture.
fn place_of(ride: Ride, world: World) -> (Int, Int) {
  (leg, age) = (ride.leg, world.traffic.now - turn_cells - ride.leg.pod.due)
  if age < leg.berth { (leg.entry_lane, age) } else { (leg.lane, max(leg.berth, age - leg.wait)) }
}

test "a card gives a pod's number only behind the pod ahead, and only a new train is joined" (
  patience: u8,
) {
  set_time_limit(120s)
  var world = World(merge_and_fork())
  for _ in 0..20 {
    for _ in 0..23 { world.step(patience) }
    rides = Map.of(world.fleet.rides.filter_map(it => it), it => ((train_of(it), it.seat), it))
    for (train, seat), ride in rides {
      said = describe(passenger_of(world, ride.leg.pod.id) else panic("no card"))
      (lane, cell) = place_of(ride, world)
      expect said.starts_with("Joining") == (ride.is_new_train and cell < ride.leg.berth)
      if said.starts_with("Number") {
        // The pod ahead may be on its next link by now.
        ahead = rides.get((train, seat - 1)) else continue
        expect place_of(ahead, world) == (lane, cell + 1)
      }
    }
  }
}
