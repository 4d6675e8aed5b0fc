// Checks the rules from outside, by moving each pod a cell at a time.
import shading { Vec2 }
import ./demand { notice_ticks }
import ./edits
import ./fleet { Ride }
import ./map/arc { Arc }
import ./map/plan { Plan }
import ./outings { Outings }
import ./picture/motion { Instant, Motion }
import ./rules/party { Limit }
import ./rules/traffic { usual_limit }
import ./world { World }

// What someone who watches one pod, tick by tick, has seen of its trip. `goal` is where its
// destination was when it set out, and `arc` is where its link was when it came to it.
pub data Sighting {
  destination: Size,
  goal: Vec2,
  link: Size,
  arc: Arc,
  cell: Int = 0,
  stood: Int = 0,
  ride: Ride,
}

// `seen` has an item for each pod. `last_taken` has the latest tick at which a pod was in each cell
// of each lane of each link.
pub type Watcher {
  pub readonly world: World,
  pub patience: Size,
  pub limit: Limit = usual_limit,
  pub readonly seen: List<Sighting?> = [],
  last_taken: List<List<List<Int>>> = [],
  most_patience: Size = 0,
  outings: Outings = Outings(),
}

pub fn Watcher.new(take world: World, patience: Size) -> Watcher { Watcher { world, patience } }

pub fn Watcher.draw(edit self, stroke: [Vec2]) {
  edits.draw(edit @world, stroke)
  @outings.note_change(@world.traffic.now)
}

pub fn Watcher.erase(edit self, place: Vec2, radius: F32) {
  edits.erase(edit @world, [place], radius)
  @outings.note_change(@world.traffic.now)
}

pub fn Watcher.follow(edit self, plan: Plan) {
  @world.follow(plan)
  @outings.note_change(@world.traffic.now)
}

pub fn Watcher.toggle_crowd(edit self, place: Vec2) { @world.toggle_crowd(place) }

pub fn Watcher.watch(edit self, ticks: Int) {
  @most_patience = max(@most_patience, @patience)
  @last_taken.grow_to(@world.web.links.size, [])
  for _ in 0..ticks {
    for id in @world.step(@patience, @limit) {
      @outings.note_ride(@world.fleet.rides[id] else panic("no ride"), @world.web)
    }

    @look()
  }
}

fn Watcher.look(edit self) {
  now = @world.traffic.now
  var setting_off = List<(Size, Size, Int)>()
  @seen.grow_to(@world.fleet.rides.size, none)
  for id, shown in @world.fleet.rides {
    expect shown is not none or @seen[id] is none
    ride = shown else continue
    leg = ride.leg
    follow(edit @seen[id], ride, @world)
    if edit @seen[id] is some(sighting) {
      expect sighting.destination == leg.pod.destination and sighting.stood <= @most_patience
      lane = if sighting.cell < leg.berth { leg.entry_lane } else { leg.lane }
      edit lanes = @last_taken[sighting.link]
      lanes.grow_to(lane + 1, [])
      lanes[lane].grow_to(@world.web.links[sighting.link].cells, 0)
      expect replace(edit lanes[lane][sighting.cell], now) < now
      if leg.wait > 0 and now == leg.pod.due + leg.berth + leg.wait {
        setting_off.push((sighting.link, lane, sighting.cell))
      }
    }
  }

  // A pod that has waited has a partner at its nose or its tail.
  for (link, lane, cell) in setting_off {
    expect @last_taken[link][lane][cell - 1] == now or @last_taken[link][lane][cell + 1] == now
  }
}

// Moves a pod on by a tick. It's no longer seen once it has arrived.
fn follow(edit seen: Sighting?, ride: Ride, world: World) {
  leg = ride.leg
  (pod, age) = (leg.pod, world.traffic.now - leg.pod.due)
  if edit seen is some(sighting) {
    if leg.berth < age <= leg.berth + leg.wait { sighting.stood += 1 } else { sighting.cell += 1 }
    link = world.web.links[sighting.link]
    if sighting.cell < link.cells { return }
    expect link.is_standing() and link.arc == sighting.arc
    if link.to == sighting.destination {
      expect world.web.junctions[link.to].at == sighting.goal
      seen = none
      return
    }

    expect age == 0
      and world.web.links[pod.course.link].from == link.to
      and pod.waited == sighting.stood
    expect_no_jump(sighting.ride, ride, world)
    (sighting.link, sighting.cell, sighting.ride) = (pod.course.link, 0, ride)
    sighting.arc = world.web.links[pod.course.link].arc
  } else if age == 0 {
    seen = Sighting {
      destination: pod.destination,
      goal: world.web.junctions[pod.destination].at,
      link: pod.course.link,
      arc: world.web.links[pod.course.link].arc,
      ride,
    }
  }
}

// The picture is told of a pod's new ride as it nears a junction, and mustn't make it jump.
fn expect_no_jump(before: Ride, ride: Ride, world: World) {
  now = Instant(world.traffic.now)
  (was, is_now) = (Motion.of(before, world.web).pose(now), Motion.of(ride, world.web).pose(now))
  expect (was.at - is_now.at).length() < 0.05
}

// With everything erased no trip can start, and those that have started still end within this many
// ticks. Returns how many trains coupled, all of which have to have been in order.
pub fn Watcher.finish(edit self, within: Int) -> ignorable Int {
  @erase(Vec2.zero(), 10_000)
  deadline = @world.traffic.now + within
  @watch(notice_ticks)
  while @world.fleet.totals.pods > 0 and @world.traffic.now < deadline { @watch(1) }
  expect @seen.all(it => it is none) and @world.fleet.totals.pods == 0

  (trains, wrong) = @outings.judge(@world)
  expect wrong == 0
  trains
}
