// Who wants to go where. A trip starts only if its route has room for it, so a small web gets a
// small share of the fleet, and a bottleneck doesn't sprout dozens of lanes.
import random
import ./map/routes { Routes }
import ./map/web { Web }
import ./rules/pod { Course, Tick }
import ./rules/traffic { Traffic }

// In the long run a link is promised at most one pod for each `ticks_per_pod`, though its promises
// may get `backlog_ticks` ahead of that.
const ticks_per_pod = 2
const backlog_ticks = 120

// In each tick, one trip is asked for on each this many links.
const links_per_request = 8

// `promised_until` says when each link will have carried all of the pods that it's been promised.
pub type Demand { rng: random.Rng, promised_until: List<Tick> = [] }

pub fn Demand.new(seed: Int) -> Demand { Demand { rng: random.new(seed) } }

pub fn Demand.release_pods(edit self, edit traffic: Traffic, web: Web, routes: Routes) {
  @promised_until.grow_to(web.links.size, 0)
  for _ in 0..(web.links.size + @rng.below(links_per_request)) / links_per_request {
    if not traffic.can_release() { return }
    origin = @rng.below(web.junctions.size)
    destination = @rng.below(web.junctions.size)
    if origin == destination { continue }
    course = first_course(web, routes, origin, destination) else continue
    if @promise(web, routes.path(course.link, destination), traffic.now) {
      traffic.release(course, destination)
    }
  }
}

fn first_course(web: Web, routes: Routes, origin: Size, destination: Size) -> Course? {
  web.junctions[origin].exits
    .filter(link => web.links[link].is_open)
    .filter_map(link => routes.course_along(link, destination))
    .min_by(course => course.links_left)
}

// Promises one more pod to each link of a path, unless one of them is closed or full.
fn Demand.promise(edit self, web: Web, path: [Size], now: Tick) -> Bool {
  var reached = now
  for link in path {
    if not web.links[link].is_open or @promised_until[link] > reached + backlog_ticks {
      return false
    }

    reached += web.links[link].cells
  }

  for link in path {
    @promised_until[link] = max(@promised_until[link], now) + ticks_per_pod
  }

  true
}
