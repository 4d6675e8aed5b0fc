import ../fleet { turn_cells }
import ../map/layouts { Layout }
import ../map/samples { merge_and_fork }
import ../rules/leg { Leg }
import ../rules/pod { Course, Pod }
import ../world { World }
import ../worlds { TrainName, train_of }

// This pod comes off a branch at tick 100, and waits 40 ticks on the trunk, which runs east from
// the origin.
fn on_trunk() -> Motion {
  pod = Pod(0, 4, Course { link: 4, links_left: 2 }, 100)
  leg = Leg { pod, entry_lane: 2, lane: 0, berth: 30, wait: 40, length: 200 }
  before = Approach { link: 0, lane: 1, seat: 0, train_size: 1, level: 0 }
  ride = Ride { number: 2, leg, seat: 1, train_size: 2, is_new_train: true, before }
  Motion.of(ride, merge_and_fork())
}

fn pose_at(motion: Motion, tick: Tick) -> Pose { motion.pose(Instant(tick + turn_cells)) }

fn is_at(pose: Pose, cell: F32, lane: F32) -> Bool {
  (pose.at - shading.vec2(cell, lane_offset(lane))).length() < 0.01
}

test "a pod rolls up in its entry lane, stands at its berth, and leaves on time" {
  expect is_at(pose_at(on_trunk(), 122), 22, 2)
  expect is_at(pose_at(on_trunk(), 150), 30, 0) and pose_at(on_trunk(), 150).speed == 0
  expect is_at(pose_at(on_trunk(), 200), 60, 0) and pose_at(on_trunk(), 200).speed == 1
}

test "a pod never jumps, even from one link to the next" {
  branch = merge_and_fork().links[0].arc
  var last = branch.point(branch.length - turn_reach - 1, lane_offset(1))
  for tick in 100 - turn_cells..300 {
    here = pose_at(on_trunk(), tick).at
    expect (here - last).length() < 1.1
    last = here
  }
}

// Where a pod is drawn, the train that it's coupled to, and the one that it last came off a link
// in.
data Drawn { pose: Pose, train: TrainName, came_in: TrainName }

fn drawn(ride: Ride, came_in: TrainName, world: World) -> Drawn {
  past_berth = world.traffic.now - turn_cells - ride.leg.pod.due - ride.leg.berth
  is_in_place = not ride.is_new_train or F32(past_berth) >= easing
  pose = Motion.of(ride, world.web).pose(Instant(world.traffic.now))
  Drawn { pose, train: if is_in_place { train_of(ride) } else { came_in }, came_in }
}

// Every two pods of different trains that are within most of a cell of each other.
fn overlaps(pods: [Drawn]) -> List<(Drawn, Drawn)> {
  sorted = pods.sorted_by(it => (it.pose.at.x * 100).to_int_clamped())
  var found = List<(Drawn, Drawn)>()
  for k, a in sorted {
    for b in sorted[k + 1..] {
      if b.pose.at.x - a.pose.at.x > 0.7 { break }
      if a.train == b.train or (a.pose.at - b.pose.at).length() > 0.7 { continue }
      found.push(if a.train < b.train { (a, b) } else { (b, a) })
    }
  }

  found
}

test "wherever and whenever two trains overlap, the same one is on top" {
  set_time_limit(600s)
  (layout, patience) = each((Layout.eddies, 0), (Layout.eddies, 600), (Layout.metropolis, 120))
  var world = World(layout.build()), names = Map<Size, (TrainName, TrainName)>()
  var is_first_on_top = Map<(TrainName, TrainName), Bool>()
  for tick in 0..1200 {
    for id in world.step(patience) {
      ride = world.fleet.rides[id] else panic("no ride")

      // A pod that has yet to join its first train is known by its own number.
      came_in: TrainName = if ride.before is none { (-1, id, tick) } else { names[id].1 }
      names[id] = (came_in, train_of(ride))
    }

    if tick < 1100 or tick % 5 != 0 { continue }
    rides = world.fleet.rides.filter_map(it => it)
    pods = rides.map(it => drawn(it, names[it.leg.pod.id].0, world))
    for (a, b) in overlaps(pods.filter(it => it.pose.presence > 0)) {
      // The pods of one train may touch on a tight turn, as it passes a junction or splits there.
      if a.came_in == b.came_in or a.came_in == b.train or a.train == b.came_in { continue }
      expect a.pose.level != b.pose.level
      is_on_top = a.pose.level > b.pose.level
      expect is_first_on_top.get_or_insert((a.train, b.train), is_on_top) == is_on_top
    }
  }

  expect is_first_on_top.size > 500
}
