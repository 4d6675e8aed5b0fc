import ./pod { Pod }
import ./samples { line_routes, sample_party }

type ExitOrder = Int where 0 <= it < 4
type Ticks = Size where it < 16
data Arrival { due: Ticks, first: ExitOrder, others: List<ExitOrder> } where others.size < 4

// Tries each time of departure in turn. A sample pod will spend all of its patience at once.
fn first_fair_departure(pods: [Pod], patience: Size) -> Tick? {
  for departs in 0..32 {
    waits = List.filled_by(pods.size, seat => departs + seat - pods[seat].due)
    if waits.all(wait => 0 <= wait <= patience) { return departs }
  }

  none
}

test "each party joins if there's a time to leave that suits everyone, until the train is full" (
  arrivals: [Arrival; 6],
  patience: Ticks,
) {
  most_pods = each(5, 100)
  var merge = Merge(0), parties = List<Party>()
  for k, arrival in arrivals {
    parties.push(sample_party(10 * k, arrival.due, [arrival.first] + arrival.others))
    merge.announce(parties[k])
  }

  parties.sort_by(party => party.due)
  var seated = copy parties[0].pods
  for party in parties[1..] {
    wanted = (seated + party.pods).sorted_by(pod => -pod.destination)
    if wanted.size > most_pods { break }
    if first_fair_departure(wanted, patience) is not none { seated = wanted }
  }

  train = merge.form_train(line_routes(), patience, most_pods)
  expect train.riders.map(rider => rider.pod) == seated
  expect train.departs == first_fair_departure(seated, patience)
}
