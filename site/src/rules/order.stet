// The order of the pods in a train, which comes from comparing their routes junction by junction.
import ../map/routes { Routes }
import ./pod { Pod }

// Of two pods on a link that are bound for `one` and `other`, whether the first belongs further
// forward. Where they part, the one that gets off or turns more sharply has to be behind.
pub spec fn belongs_ahead(routes: Routes, link: Size, one: Size, other: Size) -> Bool {
  decreases routes.links_left(link, one)

  exit = routes.exit(link, one) else return false
  other_exit = routes.exit(link, other) else return true
  if exit == other_exit { return belongs_ahead(routes, exit, one, other) }
  (rank, other_rank) = (routes.turn_rank(link, exit), routes.turn_rank(link, other_exit))
  rank < other_rank or (rank == other_rank and exit < other_exit)
}

pub spec fn is_in_leaving_order(routes: Routes, link: Size, pods: [Pod]) -> Bool {
  every back in 0..pods.size {
    every front in 0..back {
      not belongs_ahead(routes, link, pods[back].destination, pods[front].destination)
    }
  }
}

pub fn rides_ahead(routes: Routes, link: Size, one: Size, other: Size) -> Bool {
  claim result == belongs_ahead(routes, link, one, other)
  claim never panics
  claim terminates

  if one == other { return false }
  var here = link
  loop {
    // The two have taken the same links so far, so it all depends on what they do from here.
    invariant belongs_ahead(routes, here, one, other) == belongs_ahead(routes, link, one, other)
    decreases routes.links_left(here, one)

    exit = routes.exit(here, one) else return false
    other_exit = routes.exit(here, other) else return true
    if exit != other_exit { return is_straighter(routes, here, exit, other_exit) }
    here = exit
  }
}

fn is_straighter(routes: Routes, link: Size, exit: Size, other: Size) -> Bool {
  (routes.turn_rank(link, exit), exit) < (routes.turn_rank(link, other), other)
}

// These two make it an order that pods can be sorted by.
pub proof fn is_one_sided(routes: Routes, link: Size, one: Size, other: Size) {
  about belongs_ahead(routes, link, one, other)
  claim not (belongs_ahead(routes, link, one, other) and belongs_ahead(routes, link, other, one))

  decreases routes.links_left(link, one)

  if routes.exit(link, one) is some(exit) { is_one_sided(routes, exit, one, other) }
}

pub proof fn has_a_place(routes: Routes, link: Size, front: Size, third: Size, back: Size) {
  claim if belongs_ahead(routes, link, front, back) {
    belongs_ahead(routes, link, front, third) or belongs_ahead(routes, link, third, back)
  }

  decreases routes.links_left(link, front)

  if routes.exit(link, front) is some(exit) { has_a_place(routes, exit, front, third, back) }
}

// How many more links two pods will both take before they part, or one of them gets off.
pub spec fn links_together(routes: Routes, link: Size, one: Size, other: Size) -> Int {
  claim result >= 0
  decreases routes.links_left(link, one)

  exit = routes.exit(link, one) else return 0
  if routes.exit(link, other) == exit { 1 + links_together(routes, exit, one, other) } else { 0 }
}

// Pods for different exits are never mixed. As long as two pods of a train stay together, so does
// every pod between them. So the sooner a pod parts from the leader, the further back it is.
pub proof fn exits_are_not_mixed(
  routes: Routes,
  link: Size,
  pods: [Pod],
  front: Size,
  between: Size,
  back: Size,
) {
  require is_in_leaving_order(routes, link, pods) and front < between < back < pods.size
  claim links_together(routes, link, pods[front].destination, pods[between].destination)
    >= links_together(routes, link, pods[front].destination, pods[back].destination)

  stays_between(
    routes,
    link,
    pods[front].destination,
    pods[between].destination,
    pods[back].destination,
  )
}

proof fn stays_between(routes: Routes, link: Size, front: Size, between: Size, back: Size) {
  claim if not belongs_ahead(routes, link, between, front)
      and not belongs_ahead(routes, link, back, between) {
    links_together(routes, link, front, between) >= links_together(routes, link, front, back)
  }

  decreases routes.links_left(link, front)

  if routes.exit(link, front) is some(exit) { stays_between(routes, exit, front, between, back) }
}
