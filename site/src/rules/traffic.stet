// All of the pods, as they pass from merge to merge. Work is only done when a party comes to one.
import ../map/routes { Routes }
import ../map/web { Web }
import ./leg { Leg, never_meet }
import ./logbook { Logbook, lead_on, starts_well, time_stood, turnaround_ticks }
import ./merge { Merge }
import ./order { is_in_leaving_order }
import ./party { Limit, Party, split }
import ./pod { Course, Pod, Tick, tally }
import ./run { Run }
import ./track { Track, last_berth }

part proofs/traffic

pub const fleet_size = 50_000
pub const usual_limit: Limit = 160

// There's a merge and a track for each link, and a destination for each pod that has been built.
// A pod is listed in the depot once its last run is settled, and is due there when that ends.
pub type Traffic {
  pub readonly now: Tick = 0,
  pub readonly destinations: List<Size> = [],
  pub readonly logbook: Logbook = Logbook(),
  merges: List<Merge> = [],
  tracks: List<Track> = [],
  depot: Heap<Pod> = Heap(),
}
  claim @destinations.size <= fleet_size
  // No pod is left standing at a merge once its time has come.
  claim are_numbered(@merges) and are_after(@merges, @now)
  // Each pod is there exactly once, just as the logbook has it, and is bound for the place that it
  // was released for.
  claim is_accounted_for(@merges, @depot, [], @logbook)
  claim are_bound_for(@destinations, @logbook)
  claim are_on_tracks(@logbook.legs, @tracks)

spec fn census(merges: [Merge], pod: Pod) -> Int { merges.sum(merge => merge.tally(pod)) }

// `in_hand` has the pods that have left one merge, and haven't yet been passed to the next.
spec fn is_accounted_for(
  merges: [Merge],
  depot: Heap<Pod>,
  in_hand: [Pod],
  logbook: Logbook,
) -> Bool {
  every pod: Pod {
    census(merges, pod) + tally(in_hand, pod) == Int(logbook.lists(pod, false))
      and tally(depot.items(), pod) == Int(logbook.lists(pod, true))
  }
}

spec fn are_bound_for(destinations: [Size], logbook: Logbook) -> Bool {
  logbook.statuses.size == destinations.size
    and every id, status in logbook.statuses { status.pod.destination == destinations[id] }
}

spec fn are_after(merges: [Merge], tick: Int) -> Bool {
  every merge in merges { merge.is_after(tick) }
}

fn is_sooner(a: Pod, b: Pod) -> Bool { a.due < b.due }

pub fn Traffic.new() -> Traffic { Traffic {} }

pub fn Traffic.can_release(self, start: Tick) -> Bool {
  @has_free_pod(start) or @destinations.size < fleet_size
}

fn Traffic.has_free_pod(self, start: Tick) -> Bool {
  @depot.peek() is some(pod) and pod.due + turnaround_ticks <= start
}

// Books a trip for a pod that will be free by `start`, or else for a new one. It does nothing if
// the whole fleet is busy.
pub fn Traffic.release(edit self, course: Course, destination: Size, start: Tick) {
  proved require start > @now
  claim @now == old @now and @logbook.legs == old @logbook.legs
  claim every web: Web {
    if (old @logbook).fits(web, old @now) and starts_well(web, course, destination) {
      @logbook.fits(web, @now)
    }
  }

  claim if (old self).can_release(start) {
    any id in 0..@destinations.size { @logbook.lists(Pod(id, destination, course, start), false) }
  }

  // Only a pod that will have finished its trip is given another destination.
  claim every id, before in old @destinations {
    @destinations[id] == before
      or any pod in (old @depot).items() { pod.id == id and pod.due < start }
  }

  if not @can_release(start) { return }
  var id = @destinations.size
  if @has_free_pod(start) {
    free = take_soonest(edit @depot)
    prove @logbook.lists(free, true)
    id = free.id
    @destinations[id] = destination
  } else {
    @destinations.push(destination)
  }

  pod = Pod(id, destination, course, start)
  @logbook.note_trip(pod)
  announce(edit @merges, Party.of(pod))
}

fn take_soonest(edit depot: Heap<Pod>) -> Pod {
  claim (old depot).peek() == result and (old depot).items().has(result)
  claim every pod: Pod {
    tally(depot.items(), pod) + tally([result], pod) == tally((old depot).items(), pod)
  }

  depot.pop(is_sooner) else panic("the depot is empty")
}

// The pods that have a leg still to be settled, each as it will come to that link.
pub fn Traffic.expected_pods(self) -> List<Pod> {
  claim every status in @logbook.statuses { status.is_parked or result.has(status.pod) }

  @merges.flat_map(merge => merge.pods())
}

// Every leg that has been run on a link. Its track sees to it that no two of them meet.
pub spec fn Traffic.history(self, link: Size) -> [Leg] {
  if link < @tracks.size { @tracks[link].history } else { [] }
}

spec fn legs_on(link: Size, runs: [Run]) -> [Leg] {
  runs.flat_map(run => if run.link == link { run.legs } else { [] })
}

// A run is settled before any of its pods has come to the link, and takes each the whole way. It
// goes by the patience, the limit and the routes of the moment.
pub spec fn suits(
  run: Run,
  now: Tick,
  web: Web,
  routes: Routes,
  patience: Size,
  limit: Limit,
) -> Bool {
  run.patience == patience
    and run.legs.size <= limit
    and (not run.is_new or is_in_leaving_order(routes, run.link, run.pods()))
    and every leg in run.legs {
      leg.pod.due >= now and leg.length == web.links.get(run.link)?.cells
    }
}

// Moves on by one tick, and returns the runs that were settled in it.
pub fn Traffic.step(
  edit self,
  web: Web,
  routes: Routes,
  patience: Size,
  limit: Limit,
) -> List<Run> {
  claim @destinations == old @destinations and @now == old @now + 1
  claim if (old @logbook).fits(web, old @now) and routes.fit(web) { @logbook.fits(web, @now) }
  claim every run in result { suits(run, @now, web, routes, patience, limit) }
  claim @logbook.legs == old @logbook.legs + result.flat_map(run => run.legs)

  // Counting every leg of its trip, no pod is made to wait longer than its patience.
  claim every k, leg in @logbook.legs {
    k < old @logbook.legs.size
      or leg.wait == 0
      or time_stood(@logbook.legs[..k], leg.pod.id) + leg.wait <= patience
  }

  claim every link: Size {
    @history(link) == (old self).history(link) + legs_on(link, result)
  }

  @now += 1
  @tracks.grow_to(@merges.size, Track())
  var runs = List<Run>(), link: Size = 0
  while link < @tracks.size {
    invariant every run in runs { suits(run, @now, web, routes, patience, limit) }
    invariant @logbook.legs == old @logbook.legs + runs.flat_map(run => run.legs)
    invariant is_accounted_for(@merges, @depot, [], @logbook)
      and are_bound_for(@destinations, @logbook)
    invariant are_on_tracks(@logbook.legs, @tracks)
    invariant if (old @logbook).fits(web, old @now) and routes.fit(web) { @logbook.fits(web, @now) }
    invariant every k: Size { @history(k) == (old self).history(k) + legs_on(k, runs) }
    invariant are_numbered(@merges) and are_after(@merges, @now - 1)
    invariant every k, merge in @merges { link <= k < @tracks.size or merge.is_after(@now) }

    if not @merges[link].is_due(@now) {
      link += 1
      continue
    }

    length = web.links[link].cells

    // A standing train has to be clear of the junctions at both ends.
    train = @merges[link].form_train(routes, patience, limit, length - 2 * last_berth)
    run = Run(train, edit @tracks[link], length)
    send_on(edit @merges, edit @depot, edit @logbook, run, routes)
    runs.push(run)
  }

  runs
}

// Passes each pod to the merge that it comes to next, or to the depot if its trip ends here.
fn send_on(
  edit merges: List<Merge>,
  edit depot: Heap<Pod>,
  edit logbook: Logbook,
  run: Run,
  routes: Routes,
) {
  proved require are_numbered(merges) and is_accounted_for(merges, depot, run.pods(), logbook)
  claim are_numbered(merges) and is_accounted_for(merges, depot, [], logbook)
  claim every web: Web, now: Int {
    if (old logbook).fits(web, now) and routes.fit(web) { logbook.fits(web, now) }
  }

  claim logbook.legs == old logbook.legs + run.legs and keeps_destinations(old logbook, logbook)
  claim every tick: Tick {
    if every leg in run.legs { leg.end() > tick } { adds_after(old merges, merges, tick) }
  }

  var onward = List<Pod>()
  for seat, arrival in run.finish() {
    invariant is_accounted_for(merges, depot, onward + run.pods()[seat..], logbook)
    invariant logbook.legs == old logbook.legs + run.legs[..seat]
      and keeps_destinations(old logbook, logbook)
    invariant every web: Web, now: Int {
      if (old logbook).fits(web, now) and routes.fit(web) { logbook.fits(web, now) }
    }

    invariant every pod in onward {
      any leg in run.legs { leg.end() == pod.due }
    }

    leg = run.legs[seat]
    prove tally(onward + run.pods()[seat..], leg.pod) >= 1
    prove logbook.lists(leg.pod, false)
    prove every pod: Pod {
      tally(run.pods()[seat..], pod) == Int(pod == leg.pod) + tally(run.pods()[seat + 1..], pod)
    }

    var pod = arrival
    if not leg.is_last() {
      pod.course = routes.course_after(run.link, pod.destination) else panic("a pod is stranded")
    }

    logbook.note_leg(leg, pod, routes)
    if leg.is_last() { depot.push(pod, is_sooner) } else { onward.push(pod) }
  }

  announce_all(edit merges, onward)
}

fn announce_all(edit merges: List<Merge>, pods: [Pod]) {
  proved require are_numbered(merges)
  claim are_numbered(merges)
  claim every pod: Pod {
    census(merges, pod) == census(old merges, pod) + tally(pods, pod)
  }

  claim every tick: Tick {
    if every pod in pods { pod.due > tick } { adds_after(old merges, merges, tick) }
  }

  parties = split(pods)
  prove every party in parties { pods.has(party.pods[0]) }
  for done, party in parties {
    invariant every pod: Pod {
      census(merges, pod)
        == census(old merges, pod) + tally(parties[..done].flat_map(sent => sent.pods), pod)
    }

    announce(edit merges, party)
  }
}

fn announce(edit merges: List<Merge>, take party: Party) {
  proved require are_numbered(merges)
  claim are_numbered(merges)
  claim every tick: Tick { party.due <= tick or adds_after(old merges, merges, tick) }
  claim every pod: Pod {
    census(merges, pod) == census(old merges, pod) + tally(party.pods, pod)
  }

  while merges.size <= party.link { merges.push(Merge(merges.size)) }
  merges[party.link].announce(party)
}
