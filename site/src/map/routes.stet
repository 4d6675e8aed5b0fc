// The best way from every link to every junction.
import ../rules/pod { Course }
import ./networks { Network, networks_of }
import ./web { Link, Web, opposite }

// Costs are in cells. A turn costs this much for each square radian, which keeps routes flowing.
const turn_cost: F32 = 40

// A closed link costs more than all of a map's open ones together.
const closed_cost = 10_000_000_000
const no_way_cost = 100_000 * closed_cost

fn link_cost(link: Link) -> Int {
  if link.is_open() { link.cells } else { closed_cost }
}

// A turn onto a link from the link `from`.
data Turn { from: Size, cost: Size }

// The ways to one junction. `next` and `links_left` have an item for each link, and `links_left` is
// 0 if there's no way from that link. `starts` has each junction's best exit to set out along.
type Signposts { next: List<u32>, links_left: List<u32>, starts: List<u32> }
  claim @next.size == @links_left.size
  // Each link on a way brings a pod one closer to its end, so no way goes round in a circle.
  claim every link, left in @links_left { left <= 1 or @links_left.get(@next[link]) == left - 1 }

// `turns` has the turns onto each link, and `forks` the ways on from it, straightest first. `stale`
// has the junctions whose signposts are older than the web. Those still lead there, since a link
// isn't freed while they mention it. `link_count` is how many links a search may go through.
pub type Routes {
  pub readonly networks: List<Network> = [],
  pub readonly link_count: Size = 0,
  turns: List<List<Turn>> = [],
  forks: List<List<Size>> = [],
  signposts: List<Signposts> = [],
  stale: List<Size> = [],
}

// Every way goes from each link to one that adjoins it, and ends at its destination.
pub spec fn Routes.fit(self, web: Web) -> Bool { are_real(@turns, web) and @signposts_fit(web) }

pub spec fn Routes.signposts_fit(self, web: Web) -> Bool {
  every destination, signposts in @signposts {
    lead_to(destination, signposts.next, signposts.links_left, web)
  }
}

spec fn are_real(turns: [List<Turn>], web: Web) -> Bool {
  every onto, turns_onto in turns {
    every turn in turns_onto { web.adjoin(turn.from, onto) }
  }
}

spec fn lead_to(destination: Size, next: [u32], links_left: [u32], web: Web) -> Bool {
  next.size == links_left.size and every link, left in links_left {
    left == 0
      or if left == 1 { web.ends_at(link, destination) } else { web.adjoin(link, next[link]) }
  }
}

pub fn Routes.of(web: Web) -> Routes {
  claim result.fit(web)

  var routes = Routes {}
  routes.notice_change(web)
  routes.refresh(web, web.junctions.size)
  routes
}

pub fn Routes.notice_change(edit self, web: Web) {
  claim if (old self).signposts_fit(web) { @fit(web) }

  @networks = networks_of(web)
  @link_count = web.links.count(link => link.is_standing())
  @turns = list_turns(web)
  @forks = List.filled_by(web.links.size, link => {
    web.junctions[web.links[link].to].exits.sorted_by(exit => web.turn_angle(link, exit))
  })

  no_ways = Signposts { next: [], links_left: [], starts: [] }
  @signposts.grow_to(web.junctions.size, no_ways)
  @stale.retain(id => not web.junctions[id].exits.is_empty())
  var others = List<Size>()
  for id, junction in web.junctions {
    if junction.exits.is_empty() {
      @signposts[id] = no_ways
    } else if not @stale.has(id) {
      others.push(id)
    }
  }

  // New junctions go first, since no trip can go to one until then. Those that were already stale
  // are next, or a long run of changes would never get to them.
  @stale = (others + @stale).sorted_by(id => @signposts[id].next.is_empty())
}

// Whether there's a way from this link to any junction.
pub fn Routes.mention(self, link: Size) -> Bool {
  @signposts.any(it => it.links_left.get(link) is some(left) and left > 0)
}

// Updates the ways to a few junctions, since doing them all at once would stall the picture.
pub fn Routes.refresh(edit self, web: Web, junction_count: Size) {
  claim if (old self).fit(web) { @fit(web) }

  for _ in 0..junction_count {
    junction = @stale.pop() else return
    @signposts[junction] = search(web, @turns, junction)
  }
}

// How many links there are to go, counting this one. It's 0 if there's no way from it.
pub fn Routes.links_left(self, link: Size, destination: Size) -> Size {
  @signposts.get(destination)?.links_left.get(link) else 0
}

// The link that a pod takes after this one, or none if it gets off.
pub fn Routes.exit(self, link: Size, destination: Size) -> Size? {
  claim (result is none) == (@links_left(link, destination) <= 1)
  claim if result is some(next) {
    @links_left(next, destination) == @links_left(link, destination) - 1
  }

  if @links_left(link, destination) <= 1 { return none }
  Size(@signposts[destination].next[link])
}

pub proof fn leads_to_a_junction(routes: Routes, web: Web, link: Size, destination: Size) {
  claim if routes.fit(web) and routes.links_left(link, destination) > 0 {
    web.has_junction(destination)
  }

  decreases routes.links_left(link, destination)

  if routes.exit(link, destination) is some(exit) {
    leads_to_a_junction(routes, web, exit, destination)
  }
}

// How many ways on from a link are straighter than this one.
pub fn Routes.turn_rank(self, link: Size, exit: Size) -> Int { @forks.get(link)?.find(exit) else 0 }

// The course of a pod that takes this link next, or none if it can't get there that way.
pub fn Routes.course_along(self, link: Size, destination: Size) -> Course? {
  links_left = @links_left(link, destination)
  if links_left == 0 { return none }
  Course { link, links_left }
}

// The course of a pod that sets out from a station, by the best way that's known.
pub fn Routes.course_from(self, web: Web, origin: Size, destination: Size) -> Course? {
  start = Size(try @signposts.get(destination)?.starts.get(origin))

  // The station may have been built, or lost that exit, since these ways were found.
  if not web.junctions[origin].exits.has(start) { return none }
  @course_along(start, destination)
}

// The course from the far end of this link, or none if the trip ends there.
pub fn Routes.course_after(self, link: Size, destination: Size) -> Course? {
  // Pods go the way that their train was sorted by.
  claim result?.link == @exit(link, destination)

  @course_along(try @exit(link, destination), destination)
}

// All of the links from this one to the destination. It's empty if there's no way.
pub fn Routes.path(self, link: Size, destination: Size) -> List<Size> {
  var links = List<Size>(), ahead = @course_along(link, destination)
  while ahead is some(course) {
    links.push(course.link)
    ahead = @course_after(course.link, destination)
  }

  links
}

fn list_turns(web: Web) -> List<List<Turn>> {
  claim are_real(result, web)

  var turns = List.filled(web.links.size, List<Turn>())
  for from, link in web.links {
    if not link.is_standing() { continue }
    for exit in web.junctions[link.to].exits {
      cost = (web.turn_angle(from, exit).powi(2) * turn_cost).to_int_clamped(0, closed_cost)
      turns[exit].push(Turn { from, cost })
    }
  }

  turns
}

// `cost` is from the far end of the link to the destination.
data Lead { link: Size, cost: Int }

fn is_cheaper(a: Lead, b: Lead) -> Bool { a.cost < b.cost }

// This is Dijkstra's search, run backward from the destination.
fn search(web: Web, turns: [List<Turn>], destination: Size) -> Signposts {
  claim if are_real(turns, web) { lead_to(destination, result.next, result.links_left, web) }

  var next = List<u32>.filled(web.links.size, 0), links_left = List<u32>.filled(web.links.size, 0)
  var costs = List.filled(web.links.size, no_way_cost), leads = Heap<Lead>()
  for link in web.junctions[destination].exits.map(opposite) {
    (costs[link], links_left[link]) = (0, 1)
    leads.push(Lead { link, cost: 0 }, is_cheaper)
  }

  // A way only leads onto a link whose cost has been reached, which no later lead can better.
  spec var reached = 0
  while leads.pop(is_cheaper) is some(lead) {
    invariant is_frontier(leads, links_left, costs, reached)
      and counts_down(next, links_left, costs, reached)

    spec reached = lead.cost
    if lead.cost > costs[lead.link] { continue }
    onward = lead.cost + link_cost(web.links[lead.link])
    for turn in turns[lead.link] {
      invariant is_frontier(leads, links_left, costs, reached)
        and counts_down(next, links_left, costs, reached)
      invariant costs[lead.link] <= reached and links_left[lead.link] > 0

      cost = turn.cost + onward
      if cost >= costs[turn.from] { continue }
      costs[turn.from] = cost
      next[turn.from] = u32(lead.link)
      links_left[turn.from] = links_left[lead.link] + 1
      leads.push(Lead { link: turn.from, cost }, is_cheaper)
    }
  }

  Signposts { next, links_left, starts: best_exits(web, costs) }
}

// A pod makes no turn as it sets out, so only a link's own cost is added to that from its far end.
// A junction that has no exits gets 0.
fn best_exits(web: Web, costs: [Int]) -> List<u32> {
  web.junctions.map(junction => {
    u32(junction.exits.min_by(exit => link_cost(web.links[exit]) + costs[exit]) else 0)
  })
}

spec fn is_frontier(leads: Heap<Lead>, links_left: [u32], costs: [Int], reached: Int) -> Bool {
  is_heap(leads.items(), is_cheaper) and every lead in leads.items() {
    lead.link < min(links_left.size, costs.size)
      and links_left[lead.link] > 0
      and lead.cost >= max(reached, costs[lead.link])
  }
}

spec fn counts_down(next: [u32], links_left: [u32], costs: [Int], reached: Int) -> Bool {
  next.size == links_left.size == costs.size and every link, left in links_left {
    left <= 1 or (links_left.get(next[link]) == left - 1 and costs[next[link]] <= reached)
  }
}
