// The lanes and turns that pods have used, which need deck under them. A link never closes a lane,
// so its deck doesn't narrow until the link has gone.
import ../fleet { Ride, turn_cells }
import ../world { World }

// `counts` has how many lanes each link has used. A turn is from one link onto another.
pub type LanesUsed {
  pub readonly counts: List<Size> = [],
  pub readonly turns: Set<(Size, Size)> = Set(),
}

pub fn LanesUsed.of(world: World) -> LanesUsed {
  var used = LanesUsed {}
  used.notice(world, List.filled_by(world.fleet.rides.size, id => id))
  used
}

// Call this with the pods that come to a new link in each tick.
pub fn LanesUsed.notice(edit self, world: World, ids: [Size]) {
  @counts.grow_to(world.web.links.size, 0)
  for id in ids {
    ride = world.fleet.rides[id] else continue
    link = ride.leg.pod.course.link
    @use(link, max(ride.leg.entry_lane, ride.leg.lane))

    // Once the turn is over, the link that it came from may have been cleared away.
    if ride.before is some(came) and world.traffic.now < ride.leg.pod.due + 2 * turn_cells {
      @use(came.link, came.lane)
      @turns.add((came.link, link))
    }
  }
}

fn LanesUsed.use(edit self, link: Size, lane: Size) { @counts[link] = max(@counts[link], lane + 1) }

// Forgets each erased link once its last pod has turned off it.
pub fn LanesUsed.forget_erased(edit self, world: World) {
  links = world.web.links[..]
  for link, edit count in @counts {
    if count == 0 or links[link].is_open() { continue }
    if world.fleet.clear_from[link] + turn_cells <= world.traffic.now { count = 0 }
  }

  counts = @counts[..]
  @turns.retain(
    ((from, onto)) => counts[from] > 0 and counts[onto] > 0 and links[from].to == links[onto].from
  )
}
