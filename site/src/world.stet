// The whole world, apart from its picture.
import shading { Vec2 }
import ./demand { Demand }
import ./fleet { Fleet }
import ./map/routes { Routes }
import ./map/sketch
import ./map/web { Web, closest, opposite }
import ./rules/traffic { Traffic }

pub const ticks_per_second = 30

// Routes take memory for each pair of a link and a junction, so a web can't grow forever.
const most_links = 4000

// After the web changes, about this many links are searched for new routes in each tick.
const rerouting_budget = 3000

// An erased guideway is closing while it still has pods on it.
pub type Upkeep = open | closing | gone

pub fn seconds_in(ticks: F64) -> F64 { ticks / ticks_per_second }

// `patience` is the dial, in ticks.
pub type World {
  pub readonly web: Web,
  pub readonly routes: Routes,
  pub readonly traffic: Traffic = Traffic(),
  pub readonly fleet: Fleet = Fleet(),
  pub patience: Size,
  pub readonly demand: Demand = Demand(1),
}

pub fn World.new(take web: Web, patience: Size) -> World {
  World { routes: Routes.of(web), web, patience }
}

// Moves on by one tick, and returns the pods that came to a new link.
pub fn World.step(edit self) -> ignorable List<Size> {
  @routes.refresh(@web, 1 + rerouting_budget / max(@web.links.size, 1))
  @demand.release_pods(edit @traffic, @web, @routes)
  for run in @traffic.step(@web, @routes, @patience) { @fleet.schedule(run) }
  @fleet.advance(@traffic.now)
}

pub fn World.is_full(self) -> Bool { @web.links.size >= most_links }

// Returns false if any of the stroke was left out.
pub fn World.draw(edit self, stroke: [Vec2]) -> ignorable Bool {
  if @is_full() { return false }
  is_whole = sketch.draw(edit @web, stroke)
  @routes.notice_change(@web)
  is_whole
}

pub fn World.erase(edit self, stroke: [Vec2], radius: F32) {
  if sketch.erase(edit @web, stroke, radius) { @routes.notice_change(@web) }
}

// Starts a festival at the closest station, or ends the one that's there.
pub fn World.toggle_festival(edit self, place: Vec2) {
  station = closest(@web.junctions.size, 1e6, id => {
    if @web.is_served(id) or @demand.festival == id {
      (@web.junctions[id].at - place).length()
    } else {
      none
    }
  })

  @demand.festival = if station == @demand.festival { none } else { station }
}

pub fn World.upkeep(self, link: Size) -> Upkeep {
  if @web.links[link].is_open { return :open }
  is_busy = [link, opposite(link)].any(
    it => @fleet.clear_from.get(it) is some(tick) and tick > @traffic.now
  )
  if is_busy { :closing } else { :gone }
}
