// How the fleet's calendar is kept, which the claims about its rides rest on.
part of fleet

spec fn has_only(calendar: Calendar, runs: [Run]) -> Bool {
  every tick, changes in calendar {
    (every ride in changes.starting { ride.leg.pod.due == tick and is_part_of(ride, runs) })
      and every id in changes.ending {
        any leg in legs_of(runs) {
          leg.pod.id == id and leg.is_last() and leg.end() + turn_cells == tick
        }
      }
  }
}

spec fn is_in_calendar(leg: Leg, calendar: Calendar, now: Int) -> Bool {
  gone = leg.end() + turn_cells
  (leg.pod.due <= now or any tick, changes in calendar {
    tick == leg.pod.due and any ride in changes.starting { ride.leg == leg }
  })
    and (not leg.is_last()
      or gone <= now
      or any tick, changes in calendar { tick == gone and changes.ending.has(leg.pod.id) })
}

// Each pod that was to start a ride has one of them, and the other pods are as they were.
spec fn has_started(starting: [Ride], before: [Ride?], rides: [Ride?]) -> Bool {
  rides.size >= before.size
    and (every ride in starting { ride.leg.pod.id < rides.size })
    and every id, shown in rides {
      if any ride in starting { ride.leg.pod.id == id } {
        shown is some(it)
          and it.leg.pod.id == id
          and any ride in starting { it == Ride { ..ride, before: it.before } }
      } else {
        shown == if id < before.size { before[id] } else { none }
      }
    }
}
