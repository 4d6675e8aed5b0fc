// A link's lanes. It opens another whenever they're all taken, so no pod is ever stuck in traffic.
//
// Think of each lane as a belt that moves one cell in a tick. Each spot on it is named by the tick
// at which it passed the start of the link. A moving pod stays on one spot, and a standing pod
// takes up each of those that pass under it.
import ./pod { Tick }

// Pods that aren't coupled leave this many cells between them.
pub const headway = 3

pub type Lanes { free_from: List<Tick> = [] }

pub fn Lanes.new() -> Lanes { Lanes {} }

pub spec fn Lanes.is_taken(self, lane: Int, spot: Int) -> Bool {
  0 <= lane < @free_from.size and spot < @free_from[lane]
}

// No spot that was taken has been given up.
pub spec fn Lanes.follows(self, before: Lanes) -> Bool {
  @free_from.size >= before.free_from.size
    and every lane, spot in before.free_from { spot <= @free_from[lane] }
}

// Takes the spots from `first` to `last` in the innermost lane that has room, or in the lane
// `behind`, where a pod follows the one that it's coupled to.
pub fn Lanes.reserve(edit self, first: Tick, last: Tick, behind: Size? = none) -> Size {
  proved require first <= last
  claim not (old self).is_taken(result, first) and @is_taken(result, last)
  claim result == behind or not (old self).is_taken(result, first - headway)
  claim @follows(old self)

  found: Size? = if behind is some(lane) and @free_from.get(lane) == first {
    lane
  } else {
    @free_from.find_where(spot => spot + headway <= first)
  }

  if found is some(lane) {
    @free_from[lane] = last + 1
    return lane
  }

  @free_from.push(last + 1)
  @free_from.size - 1
}
