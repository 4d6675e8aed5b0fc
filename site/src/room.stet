// Clears away erased guideways once nothing needs them, so that new ones can take their numbers.
import ./fleet { Fleet, legs_of, turn_cells }
import ./map/guideway { Guideway }
import ./map/routes { Routes }
import ./map/web { Web, opposite }
import ./rules/logbook { still_fits }
import ./rules/pod { Pod }
import ./rules/traffic { Traffic, no_pod_is_overdue }

// Each link that a pod is on or has been given, and each destination, is just where it was.
pub spec fn spares_pods(before: Web, web: Web, traffic: Traffic) -> Bool {
  (every leg in traffic.logbook.legs {
    leg.end() + turn_cells < traffic.now or web.keeps_link(before, leg.pod.course.link)
  })
    and (every leg in traffic.logbook.legs {
      leg.end() < traffic.now
        or not leg.is_last()
        or web.keeps_junction(before, leg.pod.destination)
    })
    and every status in traffic.logbook.statuses {
      status.is_parked
        or (web.keeps_link(before, status.pod.course.link)
          and web.keeps_junction(before, status.pod.destination))
    }
}

// Whether each link and each junction is still needed.
data Needs { links: List<Bool>, junctions: List<Bool> }

spec fn Needs.are_met(self, before: Web, web: Web) -> Bool {
  (every link, is_needed in @links { not is_needed or web.keeps_link(before, link) })
    and every id, is_needed in @junctions { not is_needed or web.keeps_junction(before, id) }
}

// A pod needs the links that it's booked on, and the rest of its present route. With those standing
// it has a way to its destination, however the routes change.
fn Needs.of(web: Web, routes: Routes, fleet: Fleet, pods: [Pod]) -> Needs {
  claim result.links.size == web.links.size
  claim every leg in legs_of(fleet.runs) {
    leg.end() + turn_cells < fleet.now or result.links.get(leg.pod.course.link) != false
  }

  claim every pod in pods {
    result.links.get(pod.course.link) == true and result.junctions.get(pod.destination) == true
  }

  // The picture still uses a link while a pod turns off it.
  var links = List.filled_by(web.links.size, link => {
    fleet.clear_from.get(link) is some(tick) and tick + turn_cells > fleet.now
  })

  var junctions = List.filled(web.junctions.size, false)
  for pod in pods {
    junctions[pod.destination] = true
    links[pod.course.link] = true
    for link in routes.path(pod.course.link, pod.destination) { links[link] = true }
  }

  Needs { links, junctions }
}

// The routes have to be told of this change. A crowd keeps its station, even if that's erased.
pub fn make_room(edit web: Web, routes: Routes, traffic: Traffic, fleet: Fleet, crowd: Size?) {
  proved require fleet.now == traffic.now and legs_of(fleet.runs) == traffic.logbook.legs
  proved require routes.fit(web) and traffic.logbook.fits(web, traffic.now)
  claim routes.signposts_fit(web) and traffic.logbook.fits(web, traffic.now)
  claim spares_pods(old web, web, traffic)
  claim web.open_guideways() == (old web).open_guideways()
  claim every guideway: Guideway { web.has_open(guideway) == (old web).has_open(guideway) }

  var needs = Needs.of(web, routes, fleet, traffic.expected_pods())
  if crowd is some(junction) { needs.junctions[junction] = true }
  clear_away(edit web, needs, routes)
  proof no_pod_is_overdue(traffic)
  proof still_fits(traffic.logbook, traffic.now, old web, web)
}

fn clear_away(edit web: Web, needs: Needs, routes: Routes) {
  proved require routes.signposts_fit(web)
  claim needs.are_met(old web, web) and routes.signposts_fit(web)
  claim web.open_guideways() == (old web).open_guideways()
  claim every guideway: Guideway { web.has_open(guideway) == (old web).has_open(guideway) }

  for link in 0..web.links.size by 2 {
    invariant needs.are_met(old web, web) and routes.signposts_fit(web)

    back = opposite(link)
    if needs.links[link] or needs.links[back] { continue }
    if web.links[link].condition is :closed { web.remove(link) }
    if web.links[link].condition is :removed
        and not routes.mention(link)
        and not routes.mention(back) {
      web.free_guideway(link)
    }
  }

  for id, is_needed in needs.junctions {
    invariant needs.are_met(old web, web) and routes.signposts_fit(web)

    is_bare = web.junctions[id].exits.is_empty() and not web.junctions[id].is_spare
    if is_bare and not is_needed { web.free_junction(id) }
  }
}
