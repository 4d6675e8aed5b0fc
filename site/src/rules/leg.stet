// Where a pod is, from one end of a link to the other.
import ./pod { Pod }

// `pod` is the pod as it comes to the link. It rolls along `entry_lane` as far as the cell `berth`,
// and slides into its train's `lane`. It stands there for `wait` ticks, and then rolls on to the
// end of the link, which is `length` cells long.
pub data Leg { pod: Pod, entry_lane: Size, lane: Size, berth: Size, wait: Size, length: Size }
  where length > 0

pub fn Leg.is_last(self) -> Bool { @pod.course.links_left == 1 }

// The tick at which the pod gets to the far end.
pub spec fn Leg.end(self) -> Int { @pod.due + @wait + @length }

pub spec fn Leg.lane_at(self, tick: Int) -> Int {
  if tick - @pod.due < @berth { @entry_lane } else { @lane }
}

pub spec fn Leg.cell_at(self, tick: Int) -> Int {
  age = tick - @pod.due
  if age < @berth { age } else { max(@berth, age - @wait) }
}

// How long the pod has stood on its trip by then. In each tick on this link, it moved or it stood.
pub spec fn Leg.stood_by(self, tick: Int) -> Int {
  @pod.waited + (tick - @pod.due) - @cell_at(tick)
}

// Two pods on one link are never in the same place at the same time.
pub spec fn never_meet(a: Leg, b: Leg) -> Bool {
  every tick: Int {
    a.lane_at(tick) != b.lane_at(tick) or a.cell_at(tick) != b.cell_at(tick)
  }
}

// Whenever two pods on one link are in the same lane, there are this many clear cells between them.
pub spec fn keep_apart(a: Leg, b: Leg, cells: Int) -> Bool {
  every tick: Int {
    a.lane_at(tick) != b.lane_at(tick) or (a.cell_at(tick) - b.cell_at(tick)).abs() > cells
  }
}

pub spec fn none_meet(legs: [Leg]) -> Bool {
  every later in 0..legs.size {
    every earlier in 0..later { never_meet(legs[earlier], legs[later]) }
  }
}
