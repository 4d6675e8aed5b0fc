// Who waits for whom at the start of a link. A merge knows which parties are on their way, so a pod
// never lingers in the mere hope of company.
import ../map/routes { Routes }
import ./order { is_in_leaving_order }
import ./party { Party }
import ./pod { Tick, Ticket, tally }
import ./train { Train }

// The parties that will take this link next, with the one that's due soonest first.
pub type Merge { parties: List<Party> = [] }

pub fn Merge.new() -> Merge { Merge {} }

pub spec fn Merge.tally(self, ticket: Ticket) -> Int {
  claim result >= 0

  @parties.sum(party => tally(party.pods, ticket))
}

pub fn Merge.announce(edit self, take party: Party) {
  claim every ticket: Ticket {
    @tally(ticket) == (old self).tally(ticket) + tally(party.pods, ticket)
  }

  place = @parties.find_where(other => other.due > party.due) else @parties.size
  @parties.insert(place, party)
}

pub fn Merge.is_due(self, now: Tick) -> Bool { @parties.size > 0 and @parties[0].due <= now }

// Makes a train of the first party, and adds each later one that all can wait for, until it's full.
pub fn Merge.form_train(edit self, routes: Routes, patience: Size, most_pods: Int) -> Train {
  claim result.patience == patience
  claim result.party_count <= 1 or is_in_leaving_order(routes, result.link, result.pods())
  claim every ticket: Ticket {
    @tally(ticket) + tally(result.pods(), ticket) == (old self).tally(ticket)
  }

  var train = Train.of(@parties.remove(0), patience), next = 0
  while next < @parties.size {
    if train.riders.size + @parties[next].pods.size > most_pods { break }
    if train.leaves_before(@parties[next].due) { break }
    if train.couple(@parties[next], routes) { @parties.remove(next) } else { next += 1 }
  }

  train
}
