// Who waits for whom at the start of a link. A merge knows which parties are on their way, so a pod
// never lingers in the mere hope of company.
import ../map/routes { Routes }
import ./order { is_in_leaving_order }
import ./party { Limit, Party }
import ./pod { Pod, Tick, tally }
import ./train { Train }

// The parties that will take this link next, with the one that's due soonest first.
pub type Merge { pub readonly link: Size, parties: List<Party> = [] }
  claim every party in @parties { party.link == @link }
  claim every later in 0..@parties.size {
    every earlier in 0..later { @parties[earlier].due <= @parties[later].due }
  }

pub fn Merge.new(link: Size) -> Merge { Merge { link } }

// Whether every pod that's on its way gets here after this tick.
pub spec fn Merge.is_after(self, tick: Int) -> Bool {
  every party in @parties { party.due > tick }
}

pub spec fn Merge.tally(self, pod: Pod) -> Int {
  claim result >= 0

  @parties.sum(party => tally(party.pods, pod))
}

pub fn Merge.pods(self) -> List<Pod> {
  claim every pod: Pod { tally(result, pod) == @tally(pod) }

  @parties.flat_map(party => party.pods)
}

pub fn Merge.announce(edit self, take party: Party) {
  proved require party.link == @link
  claim @link == old @link
  claim every tick: Tick {
    @is_after(tick) == ((old self).is_after(tick) and party.due > tick)
  }

  claim every pod: Pod {
    @tally(pod) == (old self).tally(pod) + tally(party.pods, pod)
  }

  place = @parties.find_where(other => other.due > party.due) else @parties.size
  @parties.insert(place, party)
}

pub fn Merge.is_due(self, now: Tick) -> Bool {
  claim result == not @is_after(now)

  @parties.size > 0 and @parties[0].due <= now
}

// Makes a train of the first party, and adds each later one that all can wait for, until it's full.
// A party that's over the limit leaves the rest of its pods for the next train. The link has `room`
// for that many to stand, which doesn't matter to a party that goes straight through.
pub fn Merge.form_train(
  edit self,
  routes: Routes,
  patience: Size,
  limit: Limit,
  room: Int,
) -> Train {
  claim result.patience == patience and result.link == @link == old @link
  claim result.riders.size <= limit and (result.party_count == 1 or result.riders.size <= room)
  claim every tick: Tick {
    if (old self).is_after(tick) {
      @is_after(tick) and every pod in result.pods() { pod.due > tick }
    }
  }

  claim result.party_count <= 1 or is_in_leaving_order(routes, result.link, result.pods())
  claim every pod: Pod {
    @tally(pod) + tally(result.pods(), pod) == (old self).tally(pod)
  }

  // The first party is cut only if it's over the limit, and then into a full train and one party.
  spec first_pods = old @parties[0].pods
  claim if first_pods.size > limit {
    result.pods() == first_pods[..limit]
      and any rest in @parties { rest.pods == first_pods[limit..] }
  } else {
    every pod: Pod { tally(result.pods(), pod) >= tally(first_pods, pod) }
  }

  var first = @parties.remove(0)
  if first.pods.size > limit { @announce(first.cut_to(limit)) }

  var train = Train.of(first, patience), next = 0
  while next < @parties.size {
    if train.riders.size + @parties[next].pods.size > min(limit, room) { break }
    if train.leaves_before(@parties[next].due) { break }
    if train.couple(@parties[next], routes) { @parties.remove(next) } else { next += 1 }
  }

  train
}
