// The web of guideways. Each guideway is a pair of links, one for each direction.
import shading { Vec2 }
import ./arc { Arc, angle_between, bend_through }
import ./guideway as shapes { Guideway, Spot }

// Two guideways between the same junctions have to be this many cells apart at their middles.
pub const least_gap: F32 = 30

// Routes take memory for each pair of a link and a junction, so only this many can be open.
pub const most_guideways = 2000

// Every junction is also a station. `exits` has the links that start there. A spare one is no
// longer on the map, and its number goes to the next that's built.
pub data Junction { at: Vec2, exits: List<Size> = [], is_spare: Bool = false }

// An erased guideway is `closed`, and a pod that has no other way can still use it. Once none needs
// it, it's `removed` from its junctions. Once the routes have forgotten it too, it's `spare`.
pub type Condition = open | closed | removed | spare

// `guideway` is what the link and its opposite were built from.
pub data Link {
  guideway: Guideway,
  from: Size,
  to: Size,
  arc: Arc,
  cells: Size,
  condition: Condition = :open,
} where cells > 0

pub fn Link.is_open(self) -> Bool { @condition is :open }

// Whether the link is among its junction's exits.
pub fn Link.is_standing(self) -> Bool { @condition is :open | :closed }

pub type Web { pub readonly junctions: List<Junction> = [], pub readonly links: List<Link> = [] }
  // Opposite links join the same junctions, and a junction's exits start at it.
  claim @links.size % 2 == 0 and every id, link in @links {
    @links.get(opposite(id)) is some(back)
      and back.to == link.from
      and back.condition == link.condition
      and back.guideway == link.guideway
  }
  claim every id, junction in @junctions {
    every exit in junction.exits {
      @links.get(exit) is some(link) and link.from == id and link.is_standing()
    }
  }
  // A junction lasts as long as its links do.
  claim every link in @links { link.condition is :spare or @has_junction(link.to) }
  claim every method except [free_guideway, free_junction] { @extends(old self) }

pub spec fn Web.has_link(self, link: Size) -> Bool {
  link < @links.size and @links[link].condition is not :spare
}

pub spec fn Web.has_junction(self, junction: Size) -> Bool {
  junction < @junctions.size and not @junctions[junction].is_spare
}

pub spec fn Web.has_open(self, guideway: Guideway) -> Bool {
  any link in @links { link.is_open() and link.guideway == guideway }
}

// If there was such a link before, it's still there, and hasn't moved.
pub spec fn Web.keeps_link(self, before: Web, link: Size) -> Bool {
  not before.has_link(link)
    or (@has_link(link)
      and identical(@links[link], Link { ..before.links[link], condition: @links[link].condition }))
}

pub spec fn Web.keeps_junction(self, before: Web, junction: Size) -> Bool {
  not before.has_junction(junction)
    or (@has_junction(junction)
      and identical(@junctions[junction].at, before.junctions[junction].at))
}

pub spec fn Web.extends(self, before: Web) -> Bool {
  (every link in 0..before.links.size { @keeps_link(before, link) })
    and every junction in 0..before.junctions.size { @keeps_junction(before, junction) }
}

// Whether one link starts where another ends.
pub spec fn Web.adjoin(self, link: Size, next: Size) -> Bool {
  @has_link(link) and @has_link(next) and @links[link].to == @links[next].from
}

pub spec fn Web.ends_at(self, link: Size, junction: Size) -> Bool {
  @has_link(link) and @links[link].to == junction
}

pub fn Web.new() -> Web { Web {} }

// The link that runs the other way along the same guideway.
pub fn opposite(link: Size) -> Size {
  claim result == if link % 2 == 0 { link + 1 } else { link - 1 }

  link ^ 1
}

pub fn Web.add_junction(edit self, at: Vec2) -> Size {
  claim @has_junction(result) and identical(@links, old @links)

  id = @junctions.find_where(it => it.is_spare) else @junctions.size
  if id < @junctions.size {
    @junctions[id] = Junction { at }
  } else {
    @junctions.push(Junction { at })
  }

  id
}

// Builds a guideway that bends through `via`, unless there's already one much like it.
pub fn Web.connect(edit self, from: Size, via: Vec2, to: Size) {
  require not @junctions[from].is_spare and not @junctions[to].is_spare

  (start, end) = (@junctions[from].at, @junctions[to].at)
  guideway = Guideway(start, end, bend_through(start, via, end))
  if from == to or @has_guideway(from, guideway.arc().middle, to) { return }
  @add_links(guideway, from, to)
}

pub fn Web.add_all(edit self, guideways: Set<Guideway>) {
  claim @open_guideways() == (old self).open_guideways() + guideways.size
  claim every other: Guideway {
    @has_open(other) == (guideways.has(other) or (old self).has_open(other))
  }

  for guideway in guideways { @add(guideway) }
}

// Builds a guideway, and any junction that it needs.
pub fn Web.add(edit self, guideway: Guideway) {
  claim @open_guideways() == (old self).open_guideways() + 1
  claim every other: Guideway {
    @has_open(other) == (other == guideway or (old self).has_open(other))
  }

  from = @junction_at(guideway.from)
  to = @junction_at(guideway.to)
  @add_links(guideway, from, to)
}

fn Web.junction_at(edit self, spot: Spot) -> Size {
  claim @has_junction(result) and identical(@links, old @links)

  @junctions.find_where(it => Spot.of(it.at) == spot and not it.is_spare)
    else @add_junction(spot.place())
}

fn Web.add_links(edit self, guideway: Guideway, from: Size, to: Size) {
  proved require @has_junction(from) and @has_junction(to)

  arc = guideway.arc()
  cells = arc.length.round().to_int_clamped(1, 1_000_000)
  forward = Link { guideway, from, to, arc, cells }
  back = Link { guideway, from: to, to: from, arc: arc.reversed(), cells }
  id = @links.find_where(it => it.condition is :spare) else @links.size
  prove id % 2 == 0 and opposite(id) == id + 1
  if id < @links.size {
    @links[id] = forward
    @links[opposite(id)] = back
  } else {
    @links.extend([forward, back])
  }

  @junctions[from].exits.push(id)
  @junctions[to].exits.push(opposite(id))
}

pub fn Web.close(edit self, link: Size) {
  require @links[link].is_open()
  claim @open_guideways() <= (old self).open_guideways()

  set_condition(edit @links, link, :closed)
}

// Opens the standing guideways that are wanted, and closes the rest. Returns those that are wanted
// and aren't standing.
pub fn Web.open_only(edit self, wanted: Set<Guideway>) -> Set<Guideway> {
  claim @open_guideways() + result.size == wanted.size
  claim every guideway: Guideway {
    wanted.has(guideway) == (@has_open(guideway) or result.has(guideway))
  }

  for link in 0..@links.size by 2 {
    invariant every earlier in 0..min(link, @links.size) { not @links[earlier].is_open() }

    if @links[link].is_open() { @close(link) }
  }

  var missing = wanted
  for link in 0..@links.size by 2 {
    invariant @open_guideways() + missing.size == wanted.size
    invariant every guideway: Guideway {
      wanted.has(guideway) == (@has_open(guideway) or missing.has(guideway))
    }

    if @links[link].condition is :closed and missing.swap_remove(@links[link].guideway) {
      @reopen(link)
    }
  }

  missing
}

fn Web.reopen(edit self, link: Size) {
  require @links[link].condition is :closed
  claim @open_guideways() == (old self).open_guideways() + 1
  claim every other: Guideway {
    @has_open(other) == (other == @links[link].guideway or (old self).has_open(other))
  }

  set_condition(edit @links, link, :open)
}

pub fn Web.remove(edit self, link: Size) {
  require @links[link].condition is :closed
  claim @open_guideways() == (old self).open_guideways()
  claim @links[link].condition is :removed

  @junctions[@links[link].from].exits.retain(exit => exit != link)
  @junctions[@links[link].to].exits.retain(exit => exit != opposite(link))
  set_condition(edit @links, link, :removed)
}

pub fn Web.free_guideway(edit self, link: Size) {
  require @links[link].condition is :removed
  claim @open_guideways() == (old self).open_guideways() and identical(@junctions, old @junctions)
  claim every other: Size {
    other == link or other == opposite(link) or @keeps_link(old self, other)
  }

  set_condition(edit @links, link, :spare)
}

fn set_condition(edit links: List<Link>, link: Size, condition: Condition) {
  links[link].condition = condition
  links[opposite(link)].condition = condition
}

// This does nothing while a link still leads there.
pub fn Web.free_junction(edit self, junction: Size) {
  claim identical(@links, old @links)
  claim every other: Size { other == junction or @keeps_junction(old self, other) }

  if @links.any(link => link.to == junction and link.condition is not :spare) { return }
  @junctions[junction].is_spare = true
}

fn Web.has_guideway(self, from: Size, near: Vec2, to: Size) -> Bool {
  @junctions[from].exits.any(exit => {
    link = @links[exit]
    link.is_open() and link.to == to and (link.arc.middle - near).length() < least_gap
  })
}

pub fn Web.open_guideways(self) -> Int { @links.count(link => link.is_open()) / 2 }

// The open ones.
pub fn Web.guideways(self) -> Set<Guideway> {
  Set.of(@links.filter(link => link.is_open()).map(link => link.guideway))
}

pub fn Web.is_served(self, junction: Size) -> Bool {
  @junctions[junction].exits.any(link => @links[link].is_open())
}

// How sharply a pod turns from one link onto the next, in radians.
pub fn Web.turn_angle(self, from: Size, onto: Size) -> F32 {
  before = @links[from].arc
  angle_between(before.heading_at(before.length), @links[onto].arc.heading_at(0)).abs()
}

// The closest junction, apart from those whose guideways have all been erased.
pub fn Web.junction_near(self, place: Vec2, within: F32) -> Size? {
  closest(@junctions.size, within, id => {
    if @is_served(id) { (@junctions[id].at - place).length() } else { none }
  })
}

// One link of the closest open guideway.
pub fn Web.link_near(self, place: Vec2, within: F32) -> Size? {
  closest(@links.size, within, id => {
    link = @links[id]
    could_be_near = (link.arc.middle - place).length() < link.arc.length / 2 + within
    if link.is_open() and could_be_near { link.arc.distance_to(place) } else { none }
  })
}

// Which of `count` things is closest, if any is closer than `within`.
pub fn closest(count: Size, within: F32, distance_to: fn(Size) -> F32?) -> Size? {
  var found: Size? = none, least = within
  for id in 0..count {
    if distance_to(id) is some(distance) and distance < least { (found, least) = (id, distance) }
  }

  found
}
