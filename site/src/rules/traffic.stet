// All of the pods, as they pass from merge to merge. Work is only done when a party comes to one.
import ../map/routes { Routes }
import ../map/web { Web }
import ./leg { Leg }
import ./merge { Merge }
import ./order { is_in_leaving_order }
import ./party { Party, split }
import ./pod { Course, Pod, Tick, Ticket, tally }
import ./run { Run }
import ./track { Track, last_berth }

pub const fleet_size = 50_000
pub const longest_train = 160

// A pod spends at least this long in the depot between trips.
pub const turnaround_ticks = 20

// There's a merge and a track for each link, and a destination for each pod that has been built.
// A pod is listed in the depot once its last run is settled, and is due there when that ends.
pub type Traffic {
  pub readonly now: Tick = 0,
  pub readonly destinations: List<Size> = [],
  merges: List<Merge> = [],
  tracks: List<Track> = [],
  depot: Heap<Pod> = Heap(),
}
  claim @destinations.size <= fleet_size
  // Each pod is there exactly once, and is bound for the place that it was released for.
  claim every ticket: Ticket {
    census(@merges, @depot, ticket) == Int(@destinations.get(ticket.id) == ticket.destination)
  }

spec fn census(merges: [Merge], depot: Heap<Pod>, ticket: Ticket) -> Int {
  merges.sum(merge => merge.tally(ticket)) + tally(depot.items(), ticket)
}

fn is_sooner(a: Pod, b: Pod) -> Bool { a.due < b.due }

pub fn Traffic.new() -> Traffic { Traffic {} }

pub fn Traffic.can_release(self, start: Tick) -> Bool {
  @has_free_pod(start) or @destinations.size < fleet_size
}

fn Traffic.has_free_pod(self, start: Tick) -> Bool {
  @depot.peek() is some(pod) and pod.due + turnaround_ticks <= start
}

// Books a trip for a pod that will be free by `start`, or else for a new one. It does nothing if
// the whole fleet is busy.
pub fn Traffic.release(edit self, course: Course, destination: Size, start: Tick) {
  // Only a pod that will have finished its trip is given another destination.
  claim every id, before in old @destinations {
    @destinations[id] == before
      or any pod in (old @depot).items() { pod.id == id and pod.due < start }
  }

  if not @can_release(start) { return }
  var id = @destinations.size
  if @has_free_pod(start) {
    free = take_soonest(edit @depot)

    // The pod was counted under its old ticket, so its id is one that has a destination.
    spec used = Ticket { id: free.id, destination: free.destination }
    prove census(@merges, old @depot, used) >= 1

    id = free.id
    @destinations[id] = destination
  } else {
    @destinations.push(destination)
  }

  announce(edit @merges, Party.of(Pod(id, destination, course, start)))
}

fn take_soonest(edit depot: Heap<Pod>) -> Pod {
  claim (old depot).peek() == result and (old depot).items().has(result)
  claim every ticket: Ticket {
    tally(depot.items(), ticket) + tally([result], ticket) == tally((old depot).items(), ticket)
  }

  depot.pop(is_sooner) else panic("the depot is empty")
}

// Every leg that has been run on a link. Its track sees to it that no two of them meet.
pub spec fn Traffic.history(self, link: Size) -> [Leg] {
  if link < @tracks.size { @tracks[link].history } else { [] }
}

spec fn legs_on(link: Size, runs: [Run]) -> [Leg] {
  runs.flat_map(run => if run.link == link { run.legs } else { [] })
}

// Moves on by one tick, and returns the runs that were settled in it.
pub fn Traffic.step(edit self, web: Web, routes: Routes, patience: Size) -> List<Run> {
  claim @destinations == old @destinations
  claim every run in result { run.patience == patience }
  claim every run in result {
    not run.is_new or is_in_leaving_order(routes, run.link, run.pods())
  }

  claim every link: Size {
    @history(link) == (old self).history(link) + legs_on(link, result)
  }

  @now += 1
  @tracks.grow_to(@merges.size, Track())
  var runs = List<Run>()
  for link in 0..@tracks.size {
    while @merges[link].is_due(@now) {
      length = web.links[link].cells

      // A standing train has to be clear of the junctions at both ends.
      train =
        @merges[link].form_train(routes, patience, min(length - 2 * last_berth, longest_train))
      run = Run(train, edit @tracks[train.link])
      send_on(edit @merges, edit @depot, run.finish(length), routes)
      runs.push(run)
    }
  }

  runs
}

// Passes each pod to the merge that it comes to next, or to the depot if its trip ends here.
fn send_on(edit merges: List<Merge>, edit depot: Heap<Pod>, pods: [Pod], routes: Routes) {
  claim every ticket: Ticket {
    census(merges, depot, ticket) == census(old merges, old depot, ticket) + tally(pods, ticket)
  }

  var onward = List<Pod>()
  for done, arrival in pods {
    invariant every ticket: Ticket {
      tally(onward, ticket) + tally(depot.items(), ticket)
        == tally((old depot).items(), ticket) + tally(pods[..done], ticket)
    }

    var pod = arrival
    if routes.course_after(pod.course.link, pod.destination) is some(course) {
      pod.course = course
      onward.push(pod)
    } else {
      depot.push(pod, is_sooner)
    }
  }

  parties = split(onward)
  for done, party in parties {
    invariant every ticket: Ticket {
      census(merges, depot, ticket)
        == census(old merges, depot, ticket)
          + tally(parties[..done].flat_map(sent => sent.pods), ticket)
    }

    announce(edit merges, party)
  }
}

fn announce(edit merges: List<Merge>, take party: Party) {
  claim every ticket: Ticket {
    merges.sum(merge => merge.tally(ticket))
      == (old merges).sum(merge => merge.tally(ticket)) + tally(party.pods, ticket)
  }

  while merges.size <= party.link { merges.push(Merge()) }
  merges[party.link].announce(party)
}
