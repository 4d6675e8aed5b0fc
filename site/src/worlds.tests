// What the tests of a whole world have in common.
import ./demand { notice_ticks }
import ./fleet { Ride, turn_cells }
import ./world { World, ticks_per_second }

// The dial's setting when the page opens.
pub const usual_patience = 20 * ticks_per_second

pub const two_minutes = 120 * ticks_per_second

// Runs a world whose guideways have all been erased, until no pod needs any of them.
pub fn let_pods_get_home(edit world: World) {
  // Trips that were already booked still start.
  for _ in 0..notice_ticks { world.step(usual_patience) }
  while world.fleet.totals.pods > 0 { world.step(usual_patience) }

  // A link is kept for this long after its last pod, before it can be cleared away.
  for _ in 0..turn_cells { world.step(usual_patience) }
}

// A train is known by its link, its lane and when it departs.
pub type TrainName = (Int, Int, Int)

// The train that a pod is to leave its link in.
pub fn train_of(ride: Ride) -> TrainName {
  (ride.leg.pod.course.link, ride.leg.lane, ride.leg.pod.due + ride.leg.wait - ride.seat)
}
