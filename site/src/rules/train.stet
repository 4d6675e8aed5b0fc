// Coupling: how parties that meet at a merge become one train.
import ../map/routes { Routes }
import ./order { belongs_ahead, has_a_place, is_in_leaving_order, is_one_sided, rides_ahead }
import ./party { Party }
import ./pod { Pod, Tick }

// `party` numbers the parties in the order that they joined.
pub data Rider { pod: Pod, party: Size }

// A train runs on as if its first pod had come to the link at `departs` and never stopped. So the
// pod in each seat has to lose the time between when it's due and `departs + seat`.
pub type Train {
  pub readonly link: Size,
  pub readonly patience: Size,
  pub readonly riders: List<Rider>,
  pub readonly departs: Tick,
  pub readonly party_count: Size,
}
  // Every pod is taking the train's link.
  claim every rider in @riders { rider.pod.course.link == @link }
  // No pod has to hurry, or to wait past its patience.
  claim every seat, rider in @riders {
    rider.pod.can_wait(@departs + seat - rider.pod.due, @patience)
  }
  // One pod doesn't wait at all. It's the partner that the others are waiting for.
  claim any seat, rider in @riders { rider.pod.due == @departs + seat }
  // Nobody waits unless parties have joined.
  claim @party_count >= 1
  claim @party_count > 1 or every seat, rider in @riders { rider.pod.due == @departs + seat }

// A party by itself goes straight through.
pub fn Train.of(party: Party, patience: Size) -> Train {
  claim result.pods() == party.pods
  claim result.link == party.link and result.patience == patience and result.departs == party.due

  riders = party.pods.map(pod => Rider { pod, party: 0 })
  Train { link: party.link, patience, riders, departs: party.due, party_count: 1 }
}

pub spec fn Train.pods(self) -> [Pod] { @riders.map(rider => rider.pod) }

// How long the pod in a seat stands still.
pub fn Train.wait_at(self, seat: Size) -> Size { @departs + seat - @riders[seat].pod.due }

pub fn Train.is_nonstop(self) -> Bool {
  claim result == every seat, rider in @riders { rider.pod.due == @departs + seat }

  for seat in 0..@riders.size {
    if @wait_at(seat) > 0 { return false }
  }

  true
}

// When the first of its pods comes to the link.
pub fn Train.first_due(self) -> Tick {
  claim every rider in @riders { result <= rider.pod.due }

  var first = @departs
  for rider in @riders { first = min(first, rider.pod.due) }
  first
}

// Lists every seat, one party at a time, in the order that the party's pods come in.
pub fn Train.seats_by_party(self) -> List<Int> {
  claim every seat in result { 0 <= seat < @riders.size }
  claim every seat in 0..@riders.size { result.has(seat) }

  var seats = List.filled_by(@riders.size, seat => seat)
  seats.sort_by(seat => (@riders[seat].party, @riders[seat].pod.due))
  seats
}

// Slots a party's pods in among the train's, unless that would keep anyone waiting too long.
pub fn Train.couple(edit self, party: Party, routes: Routes) -> Bool {
  claim if result { is_permutation(@pods(), (old self).pods() + party.pods) }
  claim if result { is_in_leaving_order(routes, @link, @pods()) } else { identical(self, old self) }
  claim if result { @riders.size == old @riders.size + party.pods.size }
  claim @link == old @link and @patience == old @patience

  if party.link != @link { return false }
  var riders = @riders + party.pods.map(pod => Rider { pod, party: @party_count })
  seat_in_order(edit riders, routes, @link)
  departs = earliest_departure(riders)
  for seat, rider in riders {
    if departs + seat - rider.pod.due > rider.pod.allowance(@patience) { return false }
  }

  (@riders, @departs) = (riders, departs)
  @party_count += 1
  true
}

// Whether some pod can't wait for a party that's due this late, even if it all sits at the back.
pub fn Train.leaves_before(self, due: Tick) -> Bool {
  @riders.any(rider => due - @riders.size - rider.pod.due > rider.pod.allowance(@patience))
}

fn seat_in_order(edit riders: List<Rider>, routes: Routes, link: Size) {
  claim is_permutation(riders.map(rider => rider.pod), (old riders).map(rider => rider.pod))
  claim is_in_leaving_order(routes, link, riders.map(rider => rider.pod))

  prove every front in riders {
    every third in riders {
      every back in riders {
        not belongs_ahead(routes, link, front.pod.destination, back.pod.destination)
          or belongs_ahead(routes, link, front.pod.destination, third.pod.destination)
          or belongs_ahead(routes, link, third.pod.destination, back.pod.destination)
      }
    }
  } by {
    has_a_place(routes, link, front.pod.destination, third.pod.destination, back.pod.destination)
  }

  riders.sort_with((a, b) => rides_ahead(routes, link, a.pod.destination, b.pod.destination))
}

fn earliest_departure(riders: [Rider]) -> Tick {
  claim every seat, rider in riders { rider.pod.due <= result + seat }
  claim any seat, rider in riders { rider.pod.due == result + seat }

  var departs = riders[0].pod.due
  for seat, rider in riders { departs = max(departs, rider.pod.due - seat) }
  departs
}
