// The traffic's bookkeeping, and what the world's proofs need to know of it.
part of traffic

spec fn are_on_tracks(legs: [Leg], tracks: [Track]) -> Bool {
  every leg in legs {
    leg.pod.course.link < tracks.size and tracks[leg.pod.course.link].history.has(leg)
  }
}

spec fn are_numbered(merges: [Merge]) -> Bool {
  every link, merge in merges { merge.link == link }
}

// Whatever was added to the merges is due after this tick.
spec fn adds_after(before: [Merge], merges: [Merge], tick: Int) -> Bool {
  merges.size >= before.size and every link, merge in merges {
    merge.is_after(tick) or (link < before.size and not before[link].is_after(tick))
  }
}

spec fn keeps_destinations(before: Logbook, logbook: Logbook) -> Bool {
  logbook.statuses.size == before.statuses.size and every id, status in logbook.statuses {
    status.pod.destination == before.statuses[id].pod.destination
  }
}

// No pod vanishes between two links.
pub proof fn no_pod_is_overdue(traffic: Traffic) {
  claim lead_on(traffic.logbook.legs, traffic.now)
  claim every status in traffic.logbook.statuses {
    status.is_parked or status.pod.due > traffic.now
  }
}

pub proof fn no_two_legs_meet(traffic: Traffic, one: Leg, other: Leg) {
  require traffic.logbook.legs.has(one) and traffic.logbook.legs.has(other) and one != other
  claim one.pod.course.link != other.pod.course.link or never_meet(one, other)
}
