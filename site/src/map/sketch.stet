// Turns a freehand stroke into guideways, with a junction wherever it meets the web.
import shading { Vec2, clamp }
import ./arc { Arc, angle_between }
import ./layouts { half_size }
import ./survey { Span, Survey, hair, leeway, reach, shortest_guideway }
import ./web { Web, most_guideways }

// These are all in cells. A stroke is traced in short steps.
const step: F32 = 4
const tolerance: F32 = 9
const longest_guideway: F32 = 280

// A position is an index into a stroke's points. At a crossing the stroke is on a guideway, and at
// both ends of a loop it's in one place.
data Crossing { position: Int, guideway: Arc }
data Loop { start: Int, end: Int }

// A site that a stroke was taken through, on the way to its stop at `position`.
data Visit { position: Int, site: Vec2 }

// How much of a stroke was built: all of it, all but some piece that had no room for its junctions,
// or as much of its start as the map had room for.
pub type Outcome = whole | piece_left_out | map_full

pub fn draw(edit web: Web, stroke: [Vec2], limit: Int = most_guideways) -> Outcome {
  claim web.extends(old web)
  claim if (old web).open_guideways() <= limit { web.open_guideways() <= limit }

  points = trace_evenly(stroke.map(place => place.max(half_size * -1).min(half_size)))
  length = F32(points.size) * step
  if length < shortest_guideway + 2 * step {
    return if is_covered(web, points, tolerance) { :whole } else { :piece_left_out }
  }

  (crossings, loops) = (crossings_of(web, points), loops_in(points))
  wanted = meetings(web, points)
    + crossings.map(it => it.position)
    + loops.flat_map(it => [it.start, it.end])
    + hairpins(points)

  // `stops` has the positions of the places that need a junction.
  var stops: List<Int> = [0]
  for position in wanted.sorted() + [points.size - 1] {
    if position != stops.last() { add_stops(edit stops, points, position) }
  }

  (visits, outcome) = build(edit web, points, stops, limit)
  if outcome is not :whole { return outcome }
  is_whole = is_covered(web, points, leeway)
    and crossings.all(it => visits.any(visit => it.guideway.distance_to(visit.site) < hair))
    and not loops.any(it => has_collapsed(web, points, visits, it.start, it.end))
    and not has_collapsed(web, points, visits, 0, points.size - 1)
  if is_whole { :whole } else { :piece_left_out }
}

// Builds from stop to stop, so each stretch meets the stroke's earlier ones like any other
// guideway. The outcome is whole if there was a way, and room, for every stretch.
fn build(edit web: Web, points: [Vec2], stops: [Int], limit: Int) -> (List<Visit>, Outcome) {
  start = Survey.of(web, points[..1], 0).goals()[0]
  var visits: List<Visit> = [Visit { position: 0, site: start }], outcome = Outcome.whole
  for k in 1..stops.size {
    (position, line) = (stops[k], points[stops[k - 1]..=stops[k]])
    ground = Survey.of(web, line, bend_of(line))
    (here, goal) = (visits[visits.size - 1].site, ground.goals()[0])

    // A short stub at the start would take the room that the first crossing needs.
    is_loose_end = k == 1 and web.link_near(here, hair) is none
    if is_loose_end and (goal - here).length() < shortest_guideway {
      visits[0].site = goal
    } else if ground.find_way(here) is some(way) {
      for span in way.spans {
        if not add_span(edit web, span, limit) { return (visits, :map_full) }
      }

      visits.append(way.sites[1..].map(site => Visit { position, site }))
    } else {
      outcome = :piece_left_out
      visits.push(Visit { position, site: goal })
    }
  }

  (visits, outcome)
}

// A span adds a guideway, and another for each one that it cuts in two. Returns false, and builds
// none of it, if that would go over the limit.
fn add_span(edit web: Web, span: Span, limit: Int) -> Bool {
  var larger = web
  (from, to) = (junction_at(edit larger, span.from), junction_at(edit larger, span.to))
  larger.connect(from, span.via, to)
  if larger.open_guideways() > limit { return false }
  web = larger
  true
}

// Whether part of a stroke was too small to get away from one site, and so has no guideway.
fn has_collapsed(web: Web, points: [Vec2], visits: [Visit], start: Int, end: Int) -> Bool {
  not visits.any(visit => start < visit.position <= end)
    and not is_covered(web, points[start..=end], tolerance)
}

// Whether there's an open guideway near every point.
fn is_covered(web: Web, points: [Vec2], within: F32) -> Bool {
  var position = 0
  while points.get(position) is some(point) {
    link = web.link_near(point, within) else return false
    position += steps_to_skip(within - web.links[link].arc.distance_to(point))
  }

  true
}

// Closes each guideway that comes within `radius` of a stroke, and says whether there were any.
pub fn erase(edit web: Web, stroke: [Vec2], radius: F32) -> Bool {
  claim web.extends(old web)
  claim result or identical(web, old web)
  claim web.open_guideways() <= (old web).open_guideways()

  var has_erased = false
  for point in sweep(stroke, radius / 2) {
    while web.link_near(point, radius) is some(link) {
      web.close(link)
      has_erased = true
    }
  }

  has_erased
}

// Each point of a stroke, with enough between them that none is more than `gap` from the next.
fn sweep(stroke: [Vec2], gap: F32) -> List<Vec2> {
  var points: List<Vec2> = [stroke.first() else return []]
  for k in 1..stroke.size {
    (from, to) = (stroke[k - 1], stroke[k])
    count = ((to - from).length() / gap).ceil().to_int_clamped()
    for done in 1..=count { points.push(from.mix(to, F32(done) / F32(count))) }
  }

  points
}

fn trace_evenly(stroke: [Vec2]) -> List<Vec2> {
  var here = stroke.first() else return []
  var points: List<Vec2> = [here]
  for goal in stroke {
    while (goal - here).length() >= step {
      here += (goal - here).normalize_or_zero() * step
      points.push(here)
    }
  }

  points
}

// Where a stroke crosses its own earlier part. A wobble of the hand doesn't count.
fn loops_in(points: [Vec2]) -> List<Loop> {
  var loops = List<Loop>()
  for end in 1..points.size {
    var start = 1
    while F32(end - start) * step > shortest_guideway {
      if steps_cross(points[start - 1], points[start], points[end - 1], points[end]) {
        loops.push(Loop { start, end })
      }

      start += steps_to_skip((points[start] - points[end]).length())
    }
  }

  loops
}

// Whether the step from a to b crosses the one from c to d, and doesn't just run along it.
fn steps_cross(a: Vec2, b: Vec2, c: Vec2, d: Vec2) -> Bool {
  (b - a).cross(d - c).abs() > hair
    and ((b - a).cross(c - a) < 0) != ((b - a).cross(d - a) < 0)
    and ((d - c).cross(a - c) < 0) != ((d - c).cross(b - c) < 0)
}

fn crossings_of(web: Web, points: [Vec2]) -> List<Crossing> {
  web.links.filter(link => link.is_open() and link.from < link.to).flat_map(link => {
    touches(link.arc, points).map(position => Crossing { position, guideway: link.arc })
  })
}

// The positions at which a stroke crosses or touches one guideway.
fn touches(guideway: Arc, points: [Vec2]) -> List<Int> {
  var positions = List<Int>(), distances = List<F32?>(), position = 0
  while position < points.size {
    distance = guideway.distance_to(points[position])
    positions.push(position)
    distances.push(if distance < step { distance } else { none })
    position += steps_to_skip(distance)
  }

  closest_approaches(distances).map(k => positions[k])
}

// How far on to look next, when nothing can happen to a stroke for this many cells.
fn steps_to_skip(distance: F32) -> Int { max((distance / step).to_int_clamped() - 2, 1) }

// The positions at which a stroke comes closest to the web, each time that it's within reach.
fn meetings(web: Web, points: [Vec2]) -> List<Int> {
  from_junctions = points.map(point => {
    web.junction_near(point, reach).map(it => (web.junctions[it].at - point).length())
  })

  from_links = points.map(point => {
    web.link_near(point, reach).map(it => web.links[it].arc.distance_to(point))
  })

  closest_approaches(from_junctions) + closest_approaches(from_links)
}

// The positions at which a stroke doubles back. An arc would cut such a corner off.
fn hairpins(points: [Vec2]) -> List<Int> {
  leg = (shortest_guideway / step).to_int_clamped()
  closest_approaches(List.filled_by(points.size, position => {
    width = (try points.get(position + leg) - try points.get(position - leg)).length()
    if width < shortest_guideway { some(width) } else { none }
  }))
}

// The position of the least distance in each unbroken run of them.
fn closest_approaches(distances: [F32?]) -> List<Int> {
  var found = List<Int>(), least: F32? = none
  for position, distance in distances {
    if distance is some(here) {
      if least is some(before) and before <= here { continue }
      if least is not none { found.pop() }
      found.push(position)
    }

    least = distance
  }

  found
}

// Goes on from the last stop to `end`, stopping between if one arc can't follow the stroke.
fn add_stops(edit stops: List<Int>, points: [Vec2], end: Int) {
  start = stops[stops.size - 1]
  if needs_two_arcs(points[start..=end]) {
    add_stops(edit stops, points, (start + end) / 2)
    add_stops(edit stops, points, end)
  } else {
    stops.push(end)
  }
}

fn needs_two_arcs(points: [Vec2]) -> Bool {
  length = F32(points.size - 1) * step
  if length < 2.5 * shortest_guideway { return false }
  arc = Arc.bent(points[0], points[points.size - 1], bend_of(points))
  length > longest_guideway or points.any(point => arc.distance_to(point) > tolerance)
}

fn bend_of(points: [Vec2]) -> F32 {
  middle = points[points.size / 2]
  if points.size < 3 { return 0 }
  clamp(angle_between(middle - points[0], points[points.size - 1] - middle), -1.6, 1.6)
}

// Finds the junction at a site, or else builds one, cutting in two any guideway that's there.
fn junction_at(edit web: Web, at: Vec2) -> Size {
  if web.junction_near(at, hair) is some(found) { return found }

  crossed = web.link_near(at, hair)
  junction = web.add_junction(at)
  if crossed is some(id) {
    link = copy web.links[id]
    cut = link.arc.nearest(at)
    web.close(id)
    web.connect(link.from, link.arc.point(cut / 2), junction)
    web.connect(junction, link.arc.point((cut + link.arc.length) / 2), link.to)
  }

  junction
}
