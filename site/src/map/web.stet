// The web of guideways. Each guideway is a pair of links, one for each direction.
import shading { Vec2 }
import ./arc { Arc, angle_between }

// Two guideways between the same junctions have to be this many cells apart at their middles.
pub const least_gap: F32 = 30

// Routes take memory for each pair of a link and a junction, so only this many can be open.
pub const most_guideways = 2000

// Every junction is also a station. `exits` has the links that start there.
pub data Junction { at: Vec2, exits: List<Size> = [] }

pub data Link { from: Size, to: Size, arc: Arc, cells: Size, is_open: Bool = true } where cells > 0

// An erased guideway is closed and not removed, so a pod that has no other way can still use it.
pub type Web { pub readonly junctions: List<Junction> = [], pub readonly links: List<Link> = [] }
  // Opposite links join the same junctions, and a junction's exits start at it.
  claim @links.size % 2 == 0
    and every id, link in @links { @links.get(opposite(id))?.to == link.from }
  claim every id, junction in @junctions {
    every exit in junction.exits { @links.get(exit)?.from == id }
  }
  claim every method { @extends(old self) }

// No link has been removed, or moved to other junctions.
pub spec fn Web.extends(self, before: Web) -> Bool {
  @links.size >= before.links.size
    and every id, link in before.links { @links[id].from == link.from and @links[id].to == link.to }
}

// Whether one link starts where another ends.
pub spec fn Web.adjoin(self, link: Size, next: Size) -> Bool {
  link < @links.size and next < @links.size and @links[link].to == @links[next].from
}

pub spec fn Web.ends_at(self, link: Size, junction: Size) -> Bool {
  @links.get(link)?.to == junction
}

pub fn Web.new() -> Web { Web {} }

// The link that runs the other way along the same guideway.
pub fn opposite(link: Size) -> Size { link ^ 1 }

pub fn Web.add_junction(edit self, at: Vec2) -> Size {
  @junctions.push(Junction { at })
  @junctions.size - 1
}

// Builds a guideway that bends through `via`, unless there's already one much like it.
pub fn Web.connect(edit self, from: Size, via: Vec2, to: Size) {
  arc = Arc.through(@junctions[from].at, via, @junctions[to].at)
  if from == to or @has_guideway(from, arc.middle, to) { return }
  @junctions[from].exits.push(@links.size)
  @junctions[to].exits.push(@links.size + 1)
  @links.extend([Link.along(from, to, arc), Link.along(to, from, arc.reversed())])
}

fn Link.along(from: Size, to: Size, arc: Arc) -> Link {
  Link { from, to, arc, cells: arc.length.round().to_int_clamped(1, 1_000_000) }
}

pub fn Web.close(edit self, link: Size) {
  @links[link].is_open = false
  @links[opposite(link)].is_open = false
}

fn Web.has_guideway(self, from: Size, near: Vec2, to: Size) -> Bool {
  @junctions[from].exits.any(exit => {
    link = @links[exit]
    link.is_open and link.to == to and (link.arc.middle - near).length() < least_gap
  })
}

pub fn Web.open_guideways(self) -> Int { @links.count(link => link.is_open) / 2 }

pub fn Web.is_served(self, junction: Size) -> Bool {
  @junctions[junction].exits.any(link => @links[link].is_open)
}

// How sharply a pod turns from one link onto the next, in radians.
pub fn Web.turn_angle(self, from: Size, onto: Size) -> F32 {
  before = @links[from].arc
  angle_between(before.heading_at(before.length), @links[onto].arc.heading_at(0)).abs()
}

// The closest junction, apart from those whose guideways have all been erased.
pub fn Web.junction_near(self, place: Vec2, within: F32) -> Size? {
  closest(@junctions.size, within, id => {
    is_standing = @junctions[id].exits.is_empty() or @is_served(id)
    if is_standing { (@junctions[id].at - place).length() } else { none }
  })
}

// One link of the closest open guideway.
pub fn Web.link_near(self, place: Vec2, within: F32) -> Size? {
  closest(@links.size, within, id => {
    link = @links[id]
    could_be_near = (link.arc.middle - place).length() < link.arc.length / 2 + within
    if link.is_open and could_be_near { link.arc.distance_to(place) } else { none }
  })
}

// Which of `count` things is closest, if any is closer than `within`.
pub fn closest(count: Size, within: F32, distance_to: fn(Size) -> F32?) -> Size? {
  var found: Size? = none, least = within
  for id in 0..count {
    if distance_to(id) is some(distance) and distance < least { (found, least) = (id, distance) }
  }

  found
}
