// Where a pod is drawn. This follows its leg, but eases its stops and its changes of lane. The same
// code runs on the GPU for every pod, and on the CPU for one that's being followed.
import shading { Vec2, clamp, mix, smoothstep }
import ../fleet { Approach, Ride }
import ../map/arc { Arc }
import ../map/web { Web }
import ../rules/pod { Tick }
import ./path { lane_offset, turn_point, turn_reach }

// A pod takes twice this many ticks to stop, and as long to start again.
const easing: F32 = 6

// The traffic's time. An F32 alone would grow too coarse after some hours.
pub data Instant { tick: u32, fraction: F32 }

pub fn Instant.new(tick: Tick, fraction: F32 = 0) -> Instant {
  Instant { tick: u32.wrap(tick), fraction }
}

// How far it is through a cycle of this many ticks, from 0 to 1.
pub fn Instant.phase(self, ticks: u32) -> F32 { (F32(@tick % ticks) + @fraction) / F32(ticks) }

// How a pod is placed on a link. `lead` is 1 at the front of a train, and otherwise 0.
pub data Stance { lane: F32, lead: F32, train_size: F32 }
pub Stance is vector

// A ride, in the numbers that a GPU likes. On a trip's first link, `from` is the same as `arc`.
pub data Motion {
  from: Arc,
  arc: Arc,
  due: u32,
  before: Stance,
  after: Stance,
  level_before: u32,
  level_after: u32,
  entry_lane: F32,
  berth: F32,
  wait: F32,
  is_first: Bool,
  is_last: Bool,
  is_coupling: Bool,
}

// `speed` is 1 at full speed. `presence` rises from 0 as the pod leaves a station, and falls as it
// enters one. `flash` lights it up as its new train sets off. Where pods overlap, the one on the
// higher `level` is on top.
pub data Pose {
  at: Vec2,
  heading: Vec2,
  speed: F32,
  presence: F32,
  flash: F32,
  stance: Stance,
  level: u32,
}

fn stance(lane: Size, seat: Size, train_size: Size) -> Stance {
  Stance { lane: F32(lane), lead: if seat == 0 { 1 } else { 0 }, train_size: F32(train_size) }
}

pub fn Motion.of(ride: Ride, web: Web) -> Motion {
  leg = ride.leg
  link = leg.pod.course.link
  before = ride.before else Approach { link, lane: 0, seat: 0, train_size: 1, level: ride.number }
  Motion {
    from: web.links[before.link].arc,
    arc: web.links[link].arc,
    due: u32.wrap(leg.pod.due),
    before: stance(before.lane, before.seat, before.train_size),
    after: stance(leg.lane, ride.seat, ride.train_size),
    level_before: u32.wrap(before.level),
    level_after: u32.wrap(ride.level()),
    entry_lane: F32(leg.entry_lane),
    berth: F32(leg.berth),
    wait: F32(leg.wait),
    is_first: ride.before is none,
    is_last: ride.is_last(),
    is_coupling: ride.is_new_train,
  }
}

// This is max(ticks, 0) with its corner rounded off.
fn ramp(ticks: F32) -> F32 {
  clamp(ticks + easing, 0, 2 * easing).powi(2) / (4 * easing) + max(ticks - easing, 0)
}

fn Motion.cell_at(self, age: F32) -> F32 { age - ramp(age - @berth) + ramp(age - @berth - @wait) }

fn Motion.point(self, cell: F32, lane: F32) -> Vec2 {
  if cell < turn_reach and not @is_first { return turn_point(@from, @arc, cell, lane_offset(lane)) }

  // A link is a whole number of cells, so they're stretched a little to fit its arc.
  stretch = (@arc.length - 2 * turn_reach) / max(@arc.length.round() - 2 * turn_reach, 1)
  @arc.point(turn_reach + (cell - turn_reach) * stretch, lane_offset(lane))
}

pub fn Motion.pose(self, now: Instant) -> Pose {
  age = F32(now.tick -% @due) + now.fraction - turn_reach
  cell = @cell_at(age)
  entering = Stance {
    ..@before,
    lane: mix(@before.lane, @entry_lane, smoothstep(-turn_reach, turn_reach, cell)),
  }

  settled = if @is_coupling {
    smoothstep(-1, easing, age - @berth)
  } else {
    smoothstep(0, turn_reach, cell)
  }

  placed = entering + (@after - entering) * settled
  at = @point(cell, placed.lane)
  since_departure = age - @berth - @wait
  Pose {
    at,
    heading: (@point(cell + 0.25, placed.lane) - at).normalize_or_zero(),
    speed: @cell_at(age + 0.5) - @cell_at(age - 0.5),
    presence: @presence_at(cell),
    flash: if @is_coupling {
      smoothstep(0, easing, since_departure) * smoothstep(22, easing, since_departure)
    } else {
      0
    },
    stance: placed,
    level: if age < @berth + easing { @level_before } else { @level_after },
  }
}

fn Motion.presence_at(self, cell: F32) -> F32 {
  leaving: F32 = if @is_first { smoothstep(0, 8, cell) } else { 1 }
  if @is_last { leaving * smoothstep(1, 9, @arc.length - cell) } else { leaving }
}
