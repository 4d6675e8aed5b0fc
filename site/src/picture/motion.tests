import ../map/samples { merge_and_fork }
import ../rules/leg { Leg }
import ../rules/pod { Course, Pod }
import ../fleet { turn_cells }

// This pod comes off a branch at tick 100, and waits 40 ticks on the trunk, which runs east from
// the origin.
fn on_trunk() -> Motion {
  pod = Pod(0, 4, Course { link: 4, links_left: 2 }, 100)
  leg = Leg { pod, entry_lane: 2, lane: 0, berth: 30, wait: 40, length: 200 }
  before = Approach { link: 0, lane: 1, seat: 0, train_size: 1 }
  Motion.of(Ride { leg, seat: 1, train_size: 2, is_new_train: true, before }, merge_and_fork())
}

fn pose_at(motion: Motion, tick: Tick) -> Pose { motion.pose(Instant(tick + turn_cells)) }

fn is_at(pose: Pose, cell: F32, lane: F32) -> Bool {
  (pose.at - shading.vec2(cell, lane_offset(lane))).length() < 0.01
}

test "a pod rolls up in its entry lane, stands at its berth, and leaves on time" {
  expect is_at(pose_at(on_trunk(), 122), 22, 2)
  expect is_at(pose_at(on_trunk(), 150), 30, 0) and pose_at(on_trunk(), 150).speed == 0
  expect is_at(pose_at(on_trunk(), 200), 60, 0) and pose_at(on_trunk(), 200).speed == 1
}

test "a pod never jumps, even from one link to the next" {
  branch = merge_and_fork().links[0].arc
  var last = branch.point(branch.length - turn_reach - 1, lane_offset(1))
  for tick in 100 - turn_cells..300 {
    here = pose_at(on_trunk(), tick).at
    expect (here - last).length() < 1.1
    last = here
  }
}
