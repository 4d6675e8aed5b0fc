// Who wants to go where. A trip starts only if its route has room for it, so a small web gets a
// small share of the fleet, and a bottleneck doesn't sprout dozens of lanes.
import random
import ./map/networks { Network }
import ./map/routes { Routes, leads_to_a_junction }
import ./map/web { Web }
import ./rules/pod { Tick }
import ./rules/traffic { Traffic }

// In the long run a link is promised at most one pod for each `ticks_per_pod`, though its promises
// may get `backlog_ticks` ahead of that.
const ticks_per_pod = 1.45
const backlog_ticks = 120.0

// In each tick, one trip is asked for on each this many open links.
const links_per_request = 4

// This share of the trips that can reach a crowd's station go there.
const crowd_share = 0.4

// A trip is booked this long before it starts, so that a train that's forming knows to wait for it.
pub const notice_ticks = 200

// `promised_until` is when a link will have carried all of the pods that it's been promised.
data Load { opened: Tick, promised_until: F64 = 0 }

// `crowd` is the station that a crowd has been called to. `ran_short` is the last time that a trip
// was asked for with the whole fleet busy.
pub type Demand {
  rng: random.Rng,
  loads: List<Load> = [],
  pub crowd: Size? = none,
  pub readonly ran_short: Tick? = none,
}

pub fn Demand.new(seed: Int) -> Demand { Demand { rng: random.new(seed) } }

pub fn Demand.release_pods(edit self, edit traffic: Traffic, web: Web, routes: Routes) {
  claim traffic.now == old traffic.now and traffic.logbook.legs == old traffic.logbook.legs
  claim if (old traffic.logbook).fits(web, traffic.now) and routes.fit(web) {
    traffic.logbook.fits(web, traffic.now)
  }

  @loads.grow_to(web.links.size, Load { opened: traffic.now })
  open_links = routes.networks.sum(network => network.link_count)
  for _ in 0..(open_links + @rng.below(links_per_request)) / links_per_request {
    if not traffic.can_release(traffic.now + notice_ticks) {
      @ran_short = traffic.now
      return
    }

    stations = routes.networks[choose_network(edit @rng, routes.networks, open_links)].stations
    origin = stations[@rng.below(stations.size)]
    destination = @choose_destination(stations)
    if origin == destination { continue }
    course = routes.course_from(web, origin, destination) else continue
    if @promise(web, routes.path(course.link, destination), traffic.now) {
      proof leads_to_a_junction(routes, web, course.link, destination)
      traffic.release(course, destination, @start_time(course.link, traffic))
    }
  }
}

// The links that are built next start with no promises, though they may have old numbers.
pub fn Demand.forget_spare_links(edit self, web: Web, now: Tick) {
  for link, edit load in @loads {
    if web.links[link].condition is :spare { load = Load { opened: now } }
  }
}

// A closed link that's opened again now counts as new, though its promises stand.
pub fn Demand.renew_closed_links(edit self, web: Web, now: Tick) {
  for link, edit load in @loads {
    if web.links[link].condition is :closed { load.opened = now }
  }
}

// Each network is asked for trips in proportion to its links.
fn choose_network(edit rng: random.Rng, networks: [Network], open_links: Int) -> Size {
  if networks.size == 1 { return 0 }
  var left = rng.below(open_links)
  for id, network in networks {
    if left < network.link_count { return id }
    left -= network.link_count
  }

  panic("there aren't that many open links")
}

fn Demand.choose_destination(edit self, stations: [Size]) -> Size {
  if @crowd is some(junction) and @rng.chance(crowd_share) and stations.has(junction) {
    return junction
  }

  stations[@rng.below(stations.size)]
}

// A new link takes trips at short notice, so that pods appear on it as soon as it's drawn. But
// a busy fleet has no pod free that soon.
fn Demand.start_time(self, link: Size, traffic: Traffic) -> Tick {
  age: Size = traffic.now - @loads[link].opened
  soon = traffic.now + min(1 + age / 2, notice_ticks)
  if traffic.can_release(soon) { soon } else { traffic.now + notice_ticks }
}

// Promises one more pod to each link of a path, unless one of them is closed or full.
fn Demand.promise(edit self, web: Web, path: [Size], now: Tick) -> Bool {
  var reached = now
  for link in path {
    if not web.links[link].is_open() or @loads[link].promised_until > F64(reached) + backlog_ticks {
      return false
    }

    reached += web.links[link].cells
  }

  for link in path {
    @loads[link].promised_until = max(@loads[link].promised_until, F64(now)) + ticks_per_pod
  }

  true
}
