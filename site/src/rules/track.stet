// One link's track, which finds room for each train.
import ./lanes { Lanes, headway }
import ./leg { Leg, keep_apart, never_meet, none_meet }
import ./train { Train }

// A train forms with its last pod in this cell, which is just clear of the merge.
pub const last_berth = 24

// `history` has every leg that was ever run on this link, and no two of them meet.
pub type Track {
  lanes: Lanes = Lanes(),
  pub readonly history: ProofOnly<List<Leg>> = proof_only([]),
}
  claim none_meet(@history)
  claim every leg in @history { is_reserved(leg, @lanes) }

spec fn is_reserved(leg: Leg, lanes: Lanes) -> Bool {
  lanes.is_taken(leg.entry_lane, leg.pod.due) and lanes.is_taken(leg.lane, leg.pod.due + leg.wait)
}

spec fn is_vacant(leg: Leg, lanes: Lanes) -> Bool {
  clear_from = leg.pod.due - headway
  not lanes.is_taken(leg.entry_lane, clear_from) and not lanes.is_taken(leg.lane, clear_from)
}

pub fn Track.new() -> Track { Track {} }

// Returns a leg for each of the train's pods, from front to back.
pub fn Track.carry(edit self, train: Train, length: Size) -> List<Leg> {
  claim @history == old @history + result
  claim result.size == train.riders.size
  claim every seat, leg in result {
    leg.pod == train.riders[seat].pod
      and leg.pod.due + leg.wait == train.departs + seat
      and leg.lane == result[0].lane
      and leg.berth < last_berth + result.size
      and leg.length == length
  }

  // It's plainly a separate train from every other on this link.
  claim every leg in result {
    every other in old @history { keep_apart(other, leg, 3) }
  }

  legs = plan_legs(edit @lanes, train, length)
  @history = proof_only(@history + legs)
  legs
}

fn plan_legs(edit lanes: Lanes, train: Train, length: Size) -> List<Leg> {
  claim none_meet(result) and lanes.follows(old lanes)
  claim every leg in result { is_vacant(leg, old lanes) and is_reserved(leg, lanes) }
  claim result.size == train.riders.size
  claim every seat, leg in result {
    leg.pod == train.riders[seat].pod
      and leg.pod.due + leg.wait == train.departs + seat
      and leg.lane == result[0].lane
      and leg.berth < last_berth + result.size
      and leg.length == length
  }

  size = train.riders.size
  lane = lanes.reserve(train.first_due(), train.departs + size - 1)
  entry_lanes = if train.is_nonstop() { List.filled(size, lane) } else { admit(edit lanes, train) }
  List.filled_by(size, seat => Leg {
    pod: train.riders[seat].pod,
    entry_lane: entry_lanes[seat],
    lane,
    berth: last_berth + size - 1 - seat,
    wait: train.wait_at(seat),
    length,
  })
}

// Finds the lane in which each seat's pod rolls up to its berth. A party stays in one lane.
fn admit(edit lanes: Lanes, train: Train) -> List<Size> {
  spec riders = train.riders
  claim result.size == riders.size and lanes.follows(old lanes)
  claim every seat, lane in result {
    not (old lanes).is_taken(lane, riders[seat].pod.due - headway)
      and lanes.is_taken(lane, riders[seat].pod.due)
  }

  claim every a in 0..result.size {
    every b in 0..a {
      result[a] != result[b] or riders[a].pod.due != riders[b].pod.due
    }
  }

  var entry_lanes = List<Size>.filled(train.riders.size, 0)
  var behind: Size? = none
  seats = train.seats_by_party()
  for done, seat in seats {
    invariant entry_lanes.size == riders.size and lanes.follows(old lanes)
    invariant every k in 0..done {
      not (old lanes).is_taken(entry_lanes[seats[k]], riders[seats[k]].pod.due - headway)
        and lanes.is_taken(entry_lanes[seats[k]], riders[seats[k]].pod.due)
    }

    invariant behind is none or (done > 0 and behind == entry_lanes[seats[done - 1]])
    invariant every j in 0..done {
      every k in 0..done {
        seats[j] == seats[k]
          or entry_lanes[seats[j]] != entry_lanes[seats[k]]
          or riders[seats[j]].pod.due != riders[seats[k]].pod.due
      }
    }

    rider = train.riders[seat]
    if done > 0 and train.riders[seats[done - 1]].party != rider.party { behind = none }
    entry_lanes[seat] = lanes.reserve(rider.pod.due, rider.pod.due, behind)
    behind = entry_lanes[seat]
  }

  entry_lanes
}
