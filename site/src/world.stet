// The whole world, apart from its picture.
import shading { Vec2 }
import ./demand { Demand }
import ./fleet { Fleet, legs_of }
import ./map/guideway { Guideway }
import ./map/plan { Plan }
import ./map/routes { Routes }
import ./map/web { Web, closest, most_guideways, opposite }
import ./room { make_room, spares_pods }
import ./rules/leg { never_meet }
import ./rules/party { Limit }
import ./rules/traffic { Traffic, no_pod_is_overdue, no_two_legs_meet, suits, usual_limit }

pub const ticks_per_second = 30

// After the web changes, about this many links are searched for new routes in each tick.
const rerouting_budget = 3000

// A web counts as having room for the whole fleet for this long after it last ran out of pods.
const shortage_ticks = 5 * ticks_per_second

// Each ready-made web has at least this many cells of link, and takes at most this long to fill.
const ready_made_cells = 100_000
const filling_ticks = 60 * ticks_per_second

// An erased guideway is closing while it still has pods on it.
pub type Upkeep = open | closing | gone

pub fn seconds_in(ticks: F64) -> F64 { ticks / ticks_per_second }

// `is_edited` says that the web isn't just the one that the world began with.
pub type World {
  pub readonly web: Web,
  pub readonly routes: Routes,
  pub readonly traffic: Traffic = Traffic(),
  pub readonly fleet: Fleet = Fleet(),
  pub readonly demand: Demand = Demand(1),
  pub readonly is_edited: Bool = false,
}
  // The fleet has been told of every leg that the traffic has settled, and of no others.
  claim @fleet.now == @traffic.now and legs_of(@fleet.runs) == @traffic.logbook.legs
  // However the web has changed, pods keep to its links, and get off only at their destinations.
  claim @routes.fit(@web) and @traffic.logbook.fits(@web, @traffic.now)
  claim @web.open_guideways() <= most_guideways
  // Drawing, erasing, undoing and calling a crowd leave every pod as it was.
  claim every method except [step] {
    identical(@traffic, old @traffic) and identical(@fleet, old @fleet)
  }
  // Nor does anything move or go that a pod is on, is booked to take next, or is bound for.
  claim every method { spares_pods(old @web, @web, old @traffic) }
  // No change to the web goes unnoted, and none is forgotten.
  claim every method {
    @is_edited or (identical(@web, old @web) and not old @is_edited)
  }

// No two of the rides that are drawn ever put their pods in one place.
pub proof fn shown_pods_never_meet(world: World, one: Size, other: Size) {
  require one < other < world.fleet.rides.size
  claim if world.fleet.rides[one] is some(a) and world.fleet.rides[other] is some(b) {
    a.leg.pod.course.link != b.leg.pod.course.link or never_meet(a.leg, b.leg)
  }

  if world.fleet.rides[one] is some(a) and world.fleet.rides[other] is some(b) {
    no_two_legs_meet(world.traffic, a.leg, b.leg)
  }
}

pub fn World.new(take web: Web) -> World {
  require web.open_guideways() <= most_guideways

  World { routes: Routes.of(web), web }
}

// Moves on by one tick, and returns the pods that came to a new link. `patience` is in ticks.
pub fn World.step(edit self, patience: Size, limit: Limit = usual_limit) -> ignorable List<Size> {
  claim @traffic.now == old @traffic.now + 1
  claim every leg in legs_of(@fleet.runs) { leg.pod.due != @traffic.now or result.has(leg.pod.id) }

  // Each new run keeps to that patience and that limit, and is in the order that its routes give.
  claim every k, run in @fleet.runs {
    if k < old @fleet.runs.size {
      identical(run, old @fleet.runs[k])
    } else {
      suits(run, @traffic.now, @web, @routes, patience, limit)
    }
  }

  @routes.refresh(@web, 1 + rerouting_budget / max(@routes.link_count, 1))
  @demand.release_pods(edit @traffic, @web, @routes)
  runs = @traffic.step(@web, @routes, patience, limit)
  for done, run in runs {
    invariant @fleet.now == old @fleet.now and @fleet.runs == old @fleet.runs + runs[..done]

    @fleet.schedule(run)
  }

  proof no_pod_is_overdue(@traffic)
  @fleet.advance()
}

// Makes the open guideways just those of the plan. Any other is closed, and its pods get home.
pub fn World.follow(edit self, plan: Plan) {
  claim every guideway: Guideway { @web.has_open(guideway) == plan.guideways.has(guideway) }
  claim @web.open_guideways() == plan.guideways.size

  @demand.renew_closed_links(@web, @traffic.now)
  missing = @web.open_only(plan.guideways)
  if not missing.is_empty() {
    make_room(edit @web, @routes, @traffic, @fleet, @demand.crowd)
    @demand.forget_spare_links(@web, @traffic.now)
    @web.add_all(missing)
  }

  @routes.notice_change(@web)
  @is_edited = true
}

// Calls a crowd to the closest station, or ends the one that's there.
pub fn World.toggle_crowd(edit self, place: Vec2) {
  station = closest(@web.junctions.size, 1e6, id => {
    if @web.is_served(id) or @demand.crowd == id {
      (@web.junctions[id].at - place).length()
    } else {
      none
    }
  })

  @demand.crowd = if station == @demand.crowd { none } else { station }
}

// Whether the web is too small for the fleet, so that more guideways would bring out more pods.
pub fn World.is_too_small(self) -> Bool {
  is_large = @web.links.sum(link => if link.is_open() { link.cells } else { 0 }) >= ready_made_cells
  if is_large and (not @is_edited or @traffic.now < filling_ticks) { return false }
  not (@demand.ran_short is some(tick) and @traffic.now - tick < shortage_ticks)
}

pub fn World.upkeep(self, link: Size) -> Upkeep {
  // No pod is ever shown on a guideway that has gone.
  claim if result == :gone {
    every shown in @fleet.rides { shown?.leg.pod.course.link != link }
  }

  if @web.links[link].is_open() { return :open }
  is_busy = [link, opposite(link)].any(
    it => @fleet.clear_from.get(it) is some(tick) and tick > @traffic.now
  )
  if is_busy { :closing } else { :gone }
}
