import ./pod { Pod }
import ./samples { line_routes, sample_party }

type ExitOrder = Int where 0 <= it < 4
type Ticks = Size where it < 16
data Arrival { due: Ticks, first: ExitOrder, others: List<ExitOrder> } where others.size < 4

// Tries each time of departure in turn. A sample pod will spend all of its patience at once.
fn first_fair_departure(pods: [Pod], patience: Size) -> Tick? {
  for departs in 0..32 {
    waits = List.filled_by(pods.size, seat => departs + seat - pods[seat].due)
    if waits.all(wait => 0 <= wait <= patience) { return departs }
  }

  none
}

test "each party joins if there's a time to leave that suits everyone, until the train is full" (
  arrivals: [Arrival; 6],
  patience: Ticks,
) {
  (limit, room) =
    each((Limit(160), 5), (Limit(160), 100), (Limit(2), 100), (Limit(3), 2), (Limit(8), 100))
  var merge = Merge(0), parties = List<Party>()
  for k, arrival in arrivals {
    parties.push(sample_party(10 * k, arrival.due, [arrival.first] + arrival.others))
    merge.announce(parties[k])
  }

  parties.sort_by(party => party.due)
  var seated: List<Pod> = parties[0].pods[..min(parties[0].pods.size, limit)]
  for party in parties[1..] {
    wanted = (seated + party.pods).sorted_by(pod => -pod.destination)
    if wanted.size > limit or wanted.size > room { break }
    if first_fair_departure(wanted, patience) is not none { seated = wanted }
  }

  train = merge.form_train(line_routes(), patience, limit, room)
  expect train.riders.map(rider => rider.pod) == seated
  expect train.departs == first_fair_departure(seated, patience)
}

// The ids of the pods in each train that's made up, until none is left.
fn trains_from(take merge: Merge, patience: Size, limit: Limit) -> List<List<Int>> {
  var trains = List<List<Int>>()
  while merge.is_due(1000) {
    train = merge.form_train(line_routes(), patience, limit, 200)
    trains.push(train.riders.map(rider => Int(rider.pod.id)))
  }

  trains
}

test "a party of any size comes apart into as few trains as the limit allows, in the same order" {
  limit: Limit = each(2, 4, 8, 16, 40, 160)
  for size in 1..=160 {
    var merge = Merge(0)
    merge.announce(sample_party(0, 10, List.filled(size, 0)))
    trains = trains_from(merge, 600, limit)
    expect trains.size == size.ceil_div(limit) and trains.all(train => train.size <= limit)
    expect trains.flat_map(train => train) == List.filled_by(size, id => id)
  }
}

test "what's left over from a long party couples with others, up to the limit" {
  var merge = Merge(0)
  merge.announce(sample_party(0, 10, List.filled(6, 0)))
  merge.announce(sample_party(10, 20, [0, 0]))
  merge.announce(sample_party(20, 25, [0]))
  expect trains_from(merge, 60, 4) == [[0, 1, 2, 3], [4, 5, 10, 11], [20]]
}
