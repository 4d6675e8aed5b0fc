// Where a lane lies on the ground. The guideways and the pods on them are both placed by this.
import shading { Vec2 }
import ../fleet { turn_cells }
import ../map/arc { Arc }

// A turn begins this many cells before a junction, and ends as many after it.
pub const turn_reach = F32(turn_cells)
pub const lane_width: F32 = 1.5

// How far to the right of a guideway's center line a lane is.
pub fn lane_offset(lane: F32) -> F32 { (lane + 0.6) * lane_width }

// A point on the curve from one link onto the next. `cell` is 0 at the junction, and `aside` is
// measured to the right.
pub fn turn_point(from: Arc, onto: Arc, cell: F32, aside: F32) -> Vec2 {
  (start, end) = (from.point(from.length - turn_reach), onto.point(turn_reach))
  first_handle = start + from.heading_at(from.length - turn_reach) * (turn_reach * 2 / 3)
  second_handle = end - onto.heading_at(turn_reach) * (turn_reach * 2 / 3)

  // This is de Casteljau's way to find a point of a Bézier curve, which gives its direction too.
  t = (cell + turn_reach) / (2 * turn_reach)
  between = first_handle.mix(second_handle, t)
  behind = start.mix(first_handle, t).mix(between, t)
  ahead = between.mix(second_handle.mix(end, t), t)
  behind.mix(ahead, t) + (ahead - behind).normalize_or_zero().perpendicular() * aside
}
