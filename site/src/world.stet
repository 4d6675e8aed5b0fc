// The whole world, apart from its picture.
import ./demand { Demand }
import ./map/routes { Routes }
import ./map/web { Web }
import ./rules/traffic { Traffic }

pub const ticks_per_second = 30

// `patience` is the dial, in ticks.
pub type World {
  pub readonly web: Web,
  pub readonly routes: Routes,
  pub readonly traffic: Traffic = Traffic(),
  pub patience: Size,
  demand: Demand = Demand(1),
}

pub fn World.new(take web: Web, patience: Size) -> World {
  World { routes: Routes.of(web), web, patience }
}

pub fn World.step(edit self) {
  @demand.release_pods(edit @traffic, @web, @routes)
  _ = @traffic.step(@web, @routes, @patience)
}
