// Turns a freehand stroke into guideways, with a junction wherever it meets the web.
import shading { Vec2, clamp }
import ./arc { Arc, angle_between }
import ./layouts { half_size }
import ./web { Web }

// These are all in cells. A stroke is traced in short steps, and meets whatever is within `reach`.
const step: F32 = 4
const reach: F32 = 22
const tolerance: F32 = 9
const longest_guideway: F32 = 280
pub const shortest_guideway: F32 = 50

pub fn draw(edit web: Web, stroke: [Vec2]) {
  points = trace_evenly(stroke.map(place => place.max(half_size * -1).min(half_size)))
  if F32(points.size) * step < shortest_guideway + 2 * step { return }

  // `stops` has the positions in `points` of the places that need a junction.
  var stops: List<Int> = [0]
  for meeting in meetings(web, points) { add_stops(edit stops, points, meeting) }
  add_stops(edit stops, points, points.size - 1)

  junctions = stops.map(stop => junction_at(edit web, points[stop]))
  for k in 1..stops.size {
    (from, to) = (junctions[k - 1], junctions[k])
    bend = bend_of(points[stops[k - 1]..=stops[k]])
    web.connect(from, Arc.bent(web.junctions[from].at, web.junctions[to].at, bend).middle, to)
  }
}

// Closes each guideway that comes within `radius` of a stroke, and says whether there were any.
pub fn erase(edit web: Web, stroke: [Vec2], radius: F32) -> Bool {
  var has_erased = false
  for point in trace_evenly(stroke) {
    while web.link_near(point, radius) is some(link) {
      web.close(link)
      has_erased = true
    }
  }

  has_erased
}

fn trace_evenly(stroke: [Vec2]) -> List<Vec2> {
  var here = stroke.first() else return []
  var points: List<Vec2> = [here]
  for goal in stroke {
    while (goal - here).length() >= step {
      here += (goal - here).normalize_or_zero() * step
      points.push(here)
    }
  }

  points
}

// The positions at which a stroke passes a junction or crosses a guideway, in order.
fn meetings(web: Web, points: [Vec2]) -> List<Int> {
  from_junctions = points.map(point => {
    web.junction_near(point, reach).map(it => (web.junctions[it].at - point).length())
  })

  from_links = points.map(point => {
    web.link_near(point, reach).map(it => web.links[it].arc.distance_to(point))
  })

  (closest_approaches(from_junctions) + closest_approaches(from_links)).sorted()
}

// The position of the least distance in each unbroken run of them.
fn closest_approaches(distances: [F32?]) -> List<Int> {
  var found = List<Int>(), least: F32? = none
  for position, distance in distances {
    if distance is some(here) {
      if least is some(before) and before <= here { continue }
      if least is not none { found.pop() }
      found.push(position)
    }

    least = distance
  }

  found
}

// Goes on from the last stop to `end`, stopping between if one arc can't follow the stroke.
fn add_stops(edit stops: List<Int>, points: [Vec2], end: Int) {
  start = stops[stops.size - 1]
  if needs_two_arcs(points[start..=end]) {
    add_stops(edit stops, points, (start + end) / 2)
    add_stops(edit stops, points, end)
  } else {
    stops.push(end)
  }
}

fn needs_two_arcs(points: [Vec2]) -> Bool {
  length = F32(points.size - 1) * step
  if length < 2.5 * shortest_guideway { return false }
  arc = Arc.bent(points[0], points[points.size - 1], bend_of(points))
  length > longest_guideway or points.any(point => arc.distance_to(point) > tolerance)
}

fn bend_of(points: [Vec2]) -> F32 {
  middle = points[points.size / 2]
  if points.size < 3 { return 0 }
  clamp(angle_between(middle - points[0], points[points.size - 1] - middle), -1.6, 1.6)
}

// Finds a junction near a place, or else builds one, cutting in two any guideway that's there.
fn junction_at(edit web: Web, place: Vec2) -> Size {
  crossed = web.link_near(place, reach)
  at = crossed.map(it => web.links[it].arc.point(web.links[it].arc.nearest(place))) else place
  if web.junction_near(at, shortest_guideway) is some(found) { return found }

  junction = web.add_junction(at)
  if crossed is some(id) {
    link = copy web.links[id]
    cut = link.arc.nearest(at)
    web.close(id)
    web.connect(link.from, link.arc.point(cut / 2), junction)
    web.connect(junction, link.arc.point((cut + link.arc.length) / 2), link.to)
  }

  junction
}
