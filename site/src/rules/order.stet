// The order of the pods in a train, which comes from comparing their routes junction by junction.
import ../map/routes { Routes }

// Of two pods on a link that are bound for `one` and `other`, whether the first belongs further
// forward. Where they part, the one that gets off or turns more sharply has to be behind.
pub fn rides_ahead(routes: Routes, link: Size, one: Size, other: Size) -> Bool {
  if one == other { return false }
  var here = link
  loop {
    exit = routes.exit(here, one) else return false
    other_exit = routes.exit(here, other) else return true
    if exit != other_exit { return is_straighter(routes, here, exit, other_exit) }
    here = exit
  }
}

fn is_straighter(routes: Routes, link: Size, exit: Size, other: Size) -> Bool {
  (routes.turn_rank(link, exit), exit) < (routes.turn_rank(link, other), other)
}
