// The whole world, apart from its picture.
import ./demand { Demand }
import ./fleet { Fleet }
import ./map/routes { Routes }
import ./map/web { Web }
import ./rules/traffic { Traffic }

pub const ticks_per_second = 30

pub fn seconds_in(ticks: F64) -> F64 { ticks / ticks_per_second }

// `patience` is the dial, in ticks.
pub type World {
  pub readonly web: Web,
  pub readonly routes: Routes,
  pub readonly traffic: Traffic = Traffic(),
  pub readonly fleet: Fleet = Fleet(),
  pub patience: Size,
  demand: Demand = Demand(1),
}

pub fn World.new(take web: Web, patience: Size) -> World {
  World { routes: Routes.of(web), web, patience }
}

// Moves on by one tick, and returns the pods that came to a new link.
pub fn World.step(edit self) -> ignorable List<Size> {
  @demand.release_pods(edit @traffic, @web, @routes)
  for run in @traffic.step(@web, @routes, @patience) { @fleet.schedule(run, @web) }
  @fleet.advance(@traffic.now)
}
