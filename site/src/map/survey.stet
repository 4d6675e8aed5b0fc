// Finds room for one stretch of a stroke, without moving or crossing anything that's there.
import shading { Vec2, clamp }
import ./arc { Arc, angle_between }
import ./web { Web, closest, least_gap }

// These are all in cells. Junctions are at least `shortest_guideway` apart, a stroke meets whatever
// is within `reach`, and its guideways stay within `leeway` of it.
pub const shortest_guideway: F32 = 50
pub const reach: F32 = 22
pub const leeway = shortest_guideway + reach

// Places that are this close are the same, but for rounding.
pub const hair: F32 = 0.25

// A new guideway keeps this many cells from every other. Toward its ends it may close in on them,
// though no more gently than by `fork_slope`.
const clearance: F32 = 8
const fork_slope: F32 = 0.15

// The sites that are tried on one guideway are at least this many cells apart.
const site_spacing: F32 = 13

// How many radians an arc may be bent by, to get round something and to get back to the line.
const nudges: List<F32> = [0, 0.25, -0.25, 0.5, -0.5, 0.8, -0.8]
const deepest_bow: F32 = 0.6

// A guideway to build. Each end is a site: a junction, or a place that has room for one.
pub data Span { from: Vec2, via: Vec2, to: Vec2 }

fn Span.arc(self) -> Arc { Arc.through(@from, @via, @to) }

// A way goes from site to site, along guideways that are already there and along new `spans`.
pub data Way { sites: List<Vec2>, spans: List<Span> = [] }

// The stretch is `line`, and `bend` is that of an arc which follows it. The rest is the open web
// around it.
pub type Survey { line: [Vec2], bend: F32, guideways: List<Arc>, junctions: List<Vec2> }

pub fn Survey.of(web: Web, line: [Vec2], bend: F32) -> Survey {
  center = line[line.size / 2]
  var radius: F32 = 0
  for point in line {
    radius = max(radius, distance(point, center) + leeway + shortest_guideway)
  }

  var guideways = List<Arc>(), junctions = List<Vec2>()
  for link in web.links {
    is_near = distance(link.arc.middle, center) < radius + link.arc.length / 2
    if link.is_open() and link.from < link.to and is_near { guideways.push(link.arc) }
  }

  for id, junction in web.junctions {
    if distance(junction.at, center) < radius and web.is_served(id) { junctions.push(junction.at) }
  }

  Survey { line, bend, guideways, junctions }
}

fn distance(a: Vec2, b: Vec2) -> F32 { (a - b).length() }

// The sites that the stretch may end at, closest first. There's always one, since wherever there's
// no room there's a junction within `leeway`.
pub fn Survey.goals(self) -> List<Vec2> {
  place = @line[@line.size - 1]
  met = closest(@guideways.size, reach, id => @guideways[id].distance_to(place))
  if met is some(id) {
    sites = @sites_on(@guideways[id], place)
    if not sites.is_empty() { return sites }
  }

  nearby = @junctions
    .filter(it => distance(it, place) < leeway + hair)
    .sorted_by(it => distance(it, place))
  if met is none and @has_room(place) { [place] + nearby } else { nearby }
}

// The sites on a guideway that are near a place, closest first.
fn Survey.sites_on(self, guideway: Arc, place: Vec2) -> List<Vec2> {
  nearest = guideway.nearest(place)
  var sites: List<Vec2> = [guideway.point(0), guideway.point(guideway.length)]
  for slide in 0..leeway.to_int_clamped() by 2 {
    for along in [nearest + F32(slide), nearest - F32(slide)] {
      site = guideway.point(clamp(along, 0, guideway.length))
      if sites.all(it => distance(it, site) > site_spacing) and @has_room(site) { sites.push(site) }
    }
  }

  sites.filter(site => distance(site, place) < leeway).sorted_by(site => distance(site, place))
}

fn Survey.has_room(self, place: Vec2) -> Bool {
  @junctions.all(junction => distance(junction, place) >= shortest_guideway)
}

// A way from a site at the start of the line to one at its end, in as few steps as there can be.
// No step crosses a guideway, so the only way past one is through a site on it.
pub fn Survey.find_way(self, start: Vec2) -> Way? {
  goals = @goals()
  var ways: List<Way> = [Way { sites: [start] }], unvisited = List<Vec2>()
  while not ways.is_empty() {
    way = ways.remove(0)
    for goal in goals {
      if @extend(way, goal) is some(found) { return found }
    }

    // One step is usually enough, so the stones aren't looked for until it isn't.
    if way.sites.size == 1 {
      unvisited = @stepping_stones().filter(it => distance(it, start) >= hair)
    }

    for site in unvisited.take() {
      if @extend(way, site) is some(further) { ways.push(further) } else { unvisited.push(site) }
    }
  }

  none
}

// The sites on each guideway, around where it comes closest to the line.
fn Survey.stepping_stones(self) -> List<Vec2> {
  var sites = List<Vec2>()
  for guideway in @guideways {
    position = closest(@line.size, leeway, it => guideway.distance_to(@line[it])) else continue
    for site in @sites_on(guideway, @line[position]) {
      if sites.all(it => distance(it, site) >= hair) { sites.push(site) }
    }
  }

  sites
}

// Takes a way one step on, by a new guideway unless there's already one much like it.
fn Survey.extend(self, way: Way, to: Vec2) -> Way? {
  from = way.sites[way.sites.size - 1]
  if distance(from, to) < hair { return way }
  if way.spans.any(span => crowds(span.from, to) or crowds(span.to, to)) { return none }

  existing = @guideways
    .filter(it => it.distance_to(from) < hair and it.distance_to(to) < hair)
    .map(it => it.point((it.nearest(from) + it.nearest(to)) / 2))
  obstacles = @guideways + way.spans.map(span => span.arc())
  best_bend = @bend_between(from, to)
  for bend in nudges.map(nudge => best_bend + nudge) + [0] {
    span = Span { from, via: Arc.bent(from, to, bend).middle, to }
    arc = span.arc()
    if existing.any(middle => distance(middle, arc.middle) < least_gap) {
      return Way { ..way, sites: way.sites + [to] }
    }

    if not crowds(from, to) and is_clear(arc, obstacles) and @is_followed_by(arc) {
      return Way { sites: way.sites + [to], spans: way.spans + [span] }
    }
  }

  none
}

// An arc whose ends are off the line bows back toward it.
fn Survey.bend_between(self, from: Vec2, to: Vec2) -> F32 {
  via = @closest_to(Arc.bent(from, to, @bend).middle)
  clamp(angle_between(via - from, to - via), @bend - deepest_bow, @bend + deepest_bow)
}

fn crowds(site: Vec2, other: Vec2) -> Bool { hair <= distance(site, other) < shortest_guideway }

// Each stride is shorter than the gap to the closest obstacle, so none can be stepped over.
fn is_clear(arc: Arc, obstacles: [Arc]) -> Bool {
  var along: F32 = 1
  while along < arc.length - 1 {
    point = arc.point(along)
    var gap = 2 * clearance
    for obstacle in obstacles {
      could_be_closer = distance(obstacle.middle, point) < obstacle.length / 2 + gap
      if could_be_closer { gap = min(gap, obstacle.distance_to(point)) }
    }

    if gap < min(clearance, fork_slope * min(along, arc.length - along)) { return false }
    along += gap / 2
  }

  true
}

fn Survey.is_followed_by(self, arc: Arc) -> Bool {
  var along: F32 = 0
  while along < arc.length {
    point = arc.point(along)
    slack = leeway + hair - distance(@closest_to(point), point)
    if slack < 0 { return false }
    along += max(slack, 4)
  }

  true
}

fn Survey.closest_to(self, place: Vec2) -> Vec2 {
  @line[closest(@line.size, 1e6, it => distance(@line[it], place)) else panic("the line is empty")]
}
