// A world that matches the one on a page from `open_with_gpu`, so that a test knows where its pods
// are.
import ./fleet { Ride }
import ./map/layouts { Layout }
import ./picture/motion { Instant, Motion, Pose }
import ./stage { head_start_ticks }
import ./world { World, ticks_per_second }
import ./worlds { usual_patience }

pub fn ticks_in(time: Duration) -> Int { time.ms() * ticks_per_second / 1000 }

// Trips come from a fixed seed, so this matches the page's world that many ticks after it opens.
pub fn twin_world(ticks: Int) -> World {
  var world = World(Layout.eddies.build())
  for _ in 0..head_start_ticks + ticks { world.step(usual_patience) }
  world
}

pub fn pose_of(ride: Ride, world: World) -> Pose {
  Motion.of(ride, world.web).pose(Instant(world.traffic.now))
}
