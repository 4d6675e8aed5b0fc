// Every leg that has been run, and what each pod is to do next. It's only there for the proofs,
// which tie a pod's legs together with it, and its lists are never built.
import ../map/routes { Routes }
import ../map/web { Web }
import ./leg { Leg }
import ./pod { Course, Pod }

part proofs/logbook

// A pod spends at least this long in the depot between trips.
pub const turnaround_ticks = 20

// A pod that isn't parked in the depot is on its way to a merge.
pub data Status { pod: Pod, is_parked: Bool }

// `legs` is in the order that they were settled, and `statuses` has an item for each pod.
pub type Logbook {
  pub readonly legs: ProofOnly<List<Leg>> = proof_only([]),
  pub readonly statuses: ProofOnly<List<Status>> = proof_only([]),
}
  claim every leg in @legs { leg.pod.id < @statuses.size }
  // Each leg carries on from the pod's earlier ones, and so will its next.
  claim every k, leg in @legs { picks_up(leg.pod, @legs[..k]) }
  claim every id, status in @statuses { status.pod.id == id and is_up_to_date(status, @legs) }
  // No pod is on two links at once.
  claim are_run_in_turn(@legs)
  claim every leg in @legs { free_from(leg) <= @statuses[leg.pod.id].free_from() }
  // A trip never stops short: each leg but its last has been followed, or is about to be.
  claim every leg in @legs {
    status = @statuses[leg.pod.id]
    leg.is_last()
      or is_followed(leg, @legs)
      or (not status.is_parked and status.pod.due == leg.end())
  }

spec fn is_followed(leg: Leg, legs: [Leg]) -> Bool {
  any next in legs { next.pod.id == leg.pod.id and next.pod.due == leg.end() }
}

// Each leg that's over by `now` either ended a trip, or was followed at once by another.
pub spec fn lead_on(legs: [Leg], now: Int) -> Bool {
  every leg in legs { leg.end() > now or leg.is_last() or is_followed(leg, legs) }
}

// The first tick at which a leg's pod may start another.
pub spec fn free_from(leg: Leg) -> Int {
  leg.end() + (if leg.is_last() { turnaround_ticks } else { 0 })
}

pub spec fn are_run_in_turn(legs: [Leg]) -> Bool {
  every later in 0..legs.size {
    every earlier in 0..later {
      legs[earlier].pod.id != legs[later].pod.id or free_from(legs[earlier]) <= legs[later].pod.due
    }
  }
}

// The last of a pod's legs.
pub spec fn latest(legs: [Leg], id: Size) -> Leg? {
  claim if result is some(found) { legs.has(found) }

  leg = legs.last() else return none
  if leg.pod.id == id { leg } else { latest(legs[..legs.size - 1], id) }
}

// How long a pod has stood still on these legs, since it last finished a trip.
pub spec fn time_stood(legs: [Leg], id: Size) -> Int {
  leg = legs.last() else return 0
  earlier = time_stood(legs[..legs.size - 1], id)
  if leg.pod.id != id { earlier } else if leg.is_last() { 0 } else { earlier + leg.wait }
}

// A pod comes to a link with all of the waiting that it has done on this trip. It comes straight
// from its latest leg with the same destination, unless that ended a trip and it has turned around.
pub spec fn picks_up(pod: Pod, legs: [Leg]) -> Bool {
  if pod.waited != time_stood(legs, pod.id) { return false }
  before = latest(legs, pod.id) else return true
  if before.is_last() { return pod.due >= free_from(before) }
  pod.due == before.end() and pod.destination == before.pod.destination
}

// Every pod goes from each link to one that adjoins it, and gets off only at its destination. That
// goes for all that it does from `now` on, since a link that it has left may have been freed.
pub spec fn Logbook.fits(self, web: Web, now: Int) -> Bool {
  opaque

  (every k, leg in @legs { leg.pod.due < now or keeps_to(web, leg.pod, @legs[..k]) })
    and (every leg in @legs {
      leg.end() < now or not leg.is_last() or web.ends_at(leg.pod.course.link, leg.pod.destination)
    })
    and every status in @statuses {
      status.is_parked
        or (keeps_to(web, status.pod, @legs) and web.has_junction(status.pod.destination))
    }
}

spec fn keeps_to(web: Web, pod: Pod, legs: [Leg]) -> Bool {
  if not ends_well(web, pod.course, pod.destination) { return false }
  before = latest(legs, pod.id) else return true
  before.is_last() or web.adjoin(before.pod.course.link, pod.course.link)
}

pub spec fn starts_well(web: Web, course: Course, destination: Size) -> Bool {
  ends_well(web, course, destination) and web.has_junction(destination)
}

spec fn ends_well(web: Web, course: Course, destination: Size) -> Bool {
  course.links_left != 1 or web.ends_at(course.link, destination)
}

pub fn Logbook.new() -> Logbook { Logbook {} }

pub spec fn Logbook.lists(self, pod: Pod, is_parked: Bool) -> Bool {
  @statuses.get(pod.id) == Status { pod, is_parked }
}

// Notes that a new pod sets out, or one that has been parked for long enough.
pub fn Logbook.note_trip(edit self, pod: Pod) {
  proved require pod.waited == 0 and pod.id <= @statuses.size
  proved require if @statuses.get(pod.id) is some(status) {
    status.is_parked and pod.due >= status.pod.due + turnaround_ticks
  }

  claim @legs == old @legs and @statuses.size == max(old @statuses.size, pod.id + 1)
  claim @lists(pod, false)
  claim every web: Web, now: Int {
    if (old self).fits(web, now) and starts_well(web, pod.course, pod.destination) {
      @fits(web, now)
    }
  }

  claim every id, status in old @statuses { id == pod.id or @statuses[id] == status }

  proof has_no_past(@legs, pod.id)
  @statuses = proof_only(with_status(@statuses, Status { pod, is_parked: false }))
}

// Notes that a pod has run a leg, and comes out of it as `pod`. It goes on where the routes say.
pub fn Logbook.note_leg(edit self, leg: Leg, pod: Pod, routes: Routes) {
  proved require @lists(leg.pod, false)
  proved require pod.id == leg.pod.id and pod.destination == leg.pod.destination
  proved require pod.due == leg.end() and pod.waited == leg.pod.waited + leg.wait
  proved require leg.is_last()
    or pod.course == routes.course_after(leg.pod.course.link, pod.destination)
  claim @legs == old @legs + [leg] and @statuses.size == old @statuses.size
  claim @lists(pod, leg.is_last())
  claim every web: Web, now: Int {
    if (old self).fits(web, now) and routes.fit(web) { @fits(web, now) }
  }

  claim every id, status in old @statuses { id == pod.id or @statuses[id] == status }

  @legs = proof_only(@legs + [leg])
  @statuses = proof_only(with_status(@statuses, Status { pod, is_parked: leg.is_last() }))
}
