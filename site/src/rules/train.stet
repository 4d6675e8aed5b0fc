// Coupling: how parties that meet at a merge become one train.
import ../map/routes { Routes }
import ./order { belongs_ahead, has_a_place, is_in_leaving_order, rides_ahead }
import ./party { Party }
import ./pod { Pod, Tick }

// `party` numbers the parties in the order that they joined.
pub data Rider { pod: Pod, party: Size }

// A train runs on as if its first pod had come to the link at `departs` and never stopped. So the
// pod in each seat has to lose the time between when it's due and `departs + seat`.
pub type Train {
  pub readonly link: Size,
  pub readonly patience: Size,
  pub readonly riders: List<Rider>,
  pub readonly departs: Tick,
  pub readonly party_count: Size,
}
  // Every pod is taking the train's link.
  claim every rider in @riders { rider.pod.course.link == @link }
  // No pod has to hurry, or to wait past its patience.
  claim every seat, rider in @riders {
    rider.pod.can_wait(@departs + seat - rider.pod.due, @patience)
  }
  // One pod doesn't wait at all. It's the partner that the others are waiting for.
  claim any seat, rider in @riders { rider.pod.due == @departs + seat }
  // Nobody waits unless parties have joined.
  claim @party_count >= 1
  claim @party_count > 1 or every seat, rider in @riders { rider.pod.due == @departs + seat }

// A party by itself goes straight through.
pub fn Train.of(party: Party, patience: Size) -> Train {
  claim result.pods() == party.pods
  claim result.link == party.link and result.patience == patience and result.departs == party.due

  riders = party.pods.map(pod => Rider { pod, party: 0 })
  Train { link: party.link, patience, riders, departs: party.due, party_count: 1 }
}

pub spec fn Train.pods(self) -> [Pod] { pods_of(@riders) }

// How long the pod in a seat stands still.
pub fn Train.wait_at(self, seat: Size) -> Size { @departs + seat - @riders[seat].pod.due }

pub fn Train.is_nonstop(self) -> Bool {
  claim result == every seat, rider in @riders { rider.pod.due == @departs + seat }

  for seat in 0..@riders.size {
    if @wait_at(seat) > 0 { return false }
  }

  true
}

// When the first of its pods comes to the link.
pub fn Train.first_due(self) -> Tick {
  claim every rider in @riders { result <= rider.pod.due }

  var first = @departs
  for rider in @riders { first = min(first, rider.pod.due) }
  first
}

// Lists every seat, one party at a time, in the order that the party's pods come in.
pub fn Train.seats_by_party(self) -> List<Int> {
  claim every seat in result { 0 <= seat < @riders.size }
  claim every seat in 0..@riders.size { result.has(seat) }

  var seats = List.filled_by(@riders.size, seat => seat)
  seats.sort_by(seat => (@riders[seat].party, @riders[seat].pod.due))
  seats
}

// Slots a party's pods in among the train's, unless that would keep anyone waiting too long.
pub fn Train.couple(edit self, party: Party, routes: Routes) -> Bool {
  proved require @party_count == 1 or is_in_leaving_order(routes, @link, @pods())
  claim if result { is_permutation(@pods(), (old self).pods() + party.pods) }
  claim if result { is_in_leaving_order(routes, @link, @pods()) } else { identical(self, old self) }
  claim if result { @riders.size == old @riders.size + party.pods.size }
  claim @link == old @link and @patience == old @patience

  if party.link != @link { return false }
  var riders = if @party_count == 1 { seat_in_order([], @riders, routes, @link) } else { @riders }
  joining = party.pods.map(pod => Rider { pod, party: @party_count })
  prove is_permutation(pods_of(riders), @pods()) and pods_of(joining) == party.pods
  riders = seat_in_order(riders, joining, routes, @link)
  departs = earliest_departure(riders)
  for seat, rider in riders {
    if departs + seat - rider.pod.due > rider.pod.allowance(@patience) { return false }
  }

  (@riders, @departs) = (riders, departs)
  @party_count += 1
  true
}

// Whether some pod can't wait for a party that's due this late, even if it all sits at the back.
pub fn Train.leaves_before(self, due: Tick) -> Bool {
  @riders.any(rider => due - @riders.size - rider.pod.due > rider.pod.allowance(@patience))
}

spec fn pods_of(riders: [Rider]) -> [Pod] { riders.map(rider => rider.pod) }

fn seat_in_order(
  take riders: List<Rider>,
  joining: [Rider],
  routes: Routes,
  link: Size,
) -> List<Rider> {
  proved require is_in_leaving_order(routes, link, pods_of(riders))
  claim is_in_leaving_order(routes, link, pods_of(result))
  claim is_permutation(pods_of(result), pods_of(old riders) + pods_of(joining))

  for done, rider in joining {
    invariant is_in_leaving_order(routes, link, pods_of(riders))
    invariant is_permutation(pods_of(riders), pods_of(old riders) + pods_of(joining[..done]))

    slot_in(edit riders, rider, routes, link)
  }

  riders
}

// Seats a pod behind all of those that it doesn't belong ahead of.
fn slot_in(edit riders: List<Rider>, take rider: Rider, routes: Routes, link: Size) {
  proved require is_in_leaving_order(routes, link, pods_of(riders))
  claim is_in_leaving_order(routes, link, pods_of(riders))
  claim is_permutation(pods_of(riders), pods_of(old riders) + [rider.pod])

  bound_for = rider.pod.destination
  seat =
    riders.partition_point(other => not rides_ahead(routes, link, bound_for, other.pod.destination))
  prove every k, other in riders {
    if k < seat {
      not belongs_ahead(routes, link, bound_for, other.pod.destination)
    } else {
      belongs_ahead(routes, link, bound_for, other.pod.destination)
    }
  } by {
    if k < seat {
      has_a_place(routes, link, bound_for, riders[seat - 1].pod.destination, other.pod.destination)
    } else {
      has_a_place(routes, link, bound_for, other.pod.destination, riders[seat].pod.destination)
    }
  }

  riders.insert(seat, rider)
}

fn earliest_departure(riders: [Rider]) -> Tick {
  claim every seat, rider in riders { rider.pod.due <= result + seat }
  claim any seat, rider in riders { rider.pod.due == result + seat }

  var departs = riders[0].pod.due
  for seat, rider in riders { departs = max(departs, rider.pod.due - seat) }
  departs
}
