// How the logbook's statuses follow from its legs.
part of logbook

spec fn Status.free_from(self) -> Int {
  @pod.due + (if @is_parked { turnaround_ticks } else { 0 })
}

spec fn is_up_to_date(status: Status, legs: [Leg]) -> Bool {
  if not status.is_parked { return picks_up(status.pod, legs) }
  before = latest(legs, status.pod.id) else return false
  before.is_last() and status.pod.due == before.end() and time_stood(legs, status.pod.id) == 0
}

spec fn with_status(statuses: [Status], status: Status) -> [Status] {
  id = status.pod.id
  if id < statuses.size {
    statuses[..id] + [status] + statuses[id + 1..]
  } else {
    statuses + [status]
  }
}

proof fn has_no_past(legs: [Leg], id: Size) {
  claim if every leg in legs { leg.pod.id != id } {
    latest(legs, id) is none and time_stood(legs, id) == 0
  }
}

// A web may lose whatever no pod is on, or bound for.
pub proof fn still_fits(logbook: Logbook, now: Int, before: Web, web: Web) {
  require logbook.fits(before, now)
  require every leg in logbook.legs {
    leg.end() < now or web.keeps_link(before, leg.pod.course.link)
  }

  require every status in logbook.statuses {
    status.is_parked
      or (status.pod.due >= now
        and web.keeps_link(before, status.pod.course.link)
        and web.keeps_junction(before, status.pod.destination))
  }

  claim logbook.fits(web, now)
}
