// The shape of a guideway, which is part of a circle. Distances along one are easy to work out, so
// pods keep their spacing round a bend.
import shading { Vec2, clamp, direction }

// No arc turns through more than twice this many radians.
pub const sharpest_bend: F32 = 2.5

// `heading` is the direction at the middle. `curvature` is in radians for each cell, and is
// positive for a turn to the right.
pub data Arc { middle: Vec2, heading: Vec2, curvature: F32, length: F32 }

// The angle from one direction to another, which is positive for a turn to the right.
pub fn angle_between(from: Vec2, to: Vec2) -> F32 { from.cross(to).atan2(from.dot(to)) }

// The bend that takes an arc through `via`, unless that would be too sharp.
pub fn bend_through(start: Vec2, via: Vec2, end: Vec2) -> F32 {
  clamp(angle_between(via - start, end - via), -sharpest_bend, sharpest_bend)
}

pub fn Arc.through(start: Vec2, via: Vec2, end: Vec2) -> Arc {
  Arc.bent(start, end, bend_through(start, via, end))
}

// The arc turns through `bend` radians on each side of its middle.
pub fn Arc.bent(start: Vec2, end: Vec2, bend: F32) -> Arc {
  chord = end - start
  length = max(chord.length() / chord_ratio(bend), 1)
  Arc {
    middle: start + chord / 2 - chord.perpendicular() * ((bend / 2).tan() / 2),
    heading: chord.normalize_or_zero(),
    curvature: 2 * bend / length,
    length,
  }
}

// How long a chord is, compared with an arc that turns through twice this angle.
fn chord_ratio(angle: F32) -> F32 {
  if angle.abs() < 0.1 { 1 - angle * angle / 6 } else { angle.sin() / angle }
}

pub fn Arc.reversed(self) -> Arc {
  Arc { ..self, heading: @heading * -1, curvature: -@curvature }
}

pub fn Arc.heading_at(self, along: F32) -> Vec2 {
  @heading.rotate(direction((along - @length / 2) * @curvature))
}

// The point that's `along` cells from the start, and `aside` cells to the right.
pub fn Arc.point(self, along: F32, aside: F32 = 0) -> Vec2 {
  reach = along - @length / 2
  angle = reach * @curvature / 2
  turn = direction(angle)
  chord = @heading.rotate(turn)
  @middle + chord * (reach * chord_ratio(angle)) + chord.rotate(turn).perpendicular() * aside
}

// How far along the arc it comes closest to a place.
pub fn Arc.nearest(self, place: Vec2) -> F32 {
  (ahead, aside) = ((place - @middle).dot(@heading), @heading.cross(place - @middle))
  reach = if @curvature.abs() < 1e-6 {
    ahead
  } else {
    (ahead * @curvature).atan2(1 - aside * @curvature) / @curvature
  }

  clamp(reach + @length / 2, 0, @length)
}

pub fn Arc.distance_to(self, place: Vec2) -> F32 { (@point(@nearest(place)) - place).length() }
