// A train's run along one link. The picture is drawn from these alone.
import ./leg { Leg }
import ./pod { Pod }
import ./track { Track, last_berth }
import ./train { Train }

// The legs go from the front of the train to the back. `is_new` says that it coupled on this link.
pub type Run {
  pub readonly link: Size,
  pub readonly legs: List<Leg>,
  pub readonly patience: Size,
  pub readonly is_new: Bool,
}
  // A pod stands still only if its total for the trip stays within its patience.
  claim every leg in @legs { leg.wait == 0 or leg.pod.waited + leg.wait <= @patience }
  // It waits only for a partner, which takes the same link and doesn't have to stop for anyone.
  claim every leg in @legs { leg.pod.course.link == @link }
  claim any partner in @legs { partner.wait == 0 }
  // They all leave together, nose to tail in one lane.
  claim every seat, leg in @legs {
    leg.lane == @legs[0].lane and leg.pod.due + leg.wait == @legs[0].pod.due + @legs[0].wait + seat
  }
  // Each stands on the link, and so is in its last cell just before its leg ends.
  claim every leg in @legs { leg.wait == 0 or leg.berth < leg.length }
  // A run on which anyone waits counts as new, so whatever holds of new trains holds of it.
  claim @is_new or every leg in @legs { leg.wait == 0 }

pub fn Run.new(train: Train, edit track: Track, length: Size) -> Run {
  proved require train.party_count == 1 or last_berth + train.riders.size <= length
  claim every leg in result.legs { leg.length == length }
  claim result.pods() == train.pods()
  claim result.link == train.link and result.patience == train.patience
  claim result.is_new == (train.party_count > 1)
  claim track.history == old track.history + result.legs

  Run {
    link: train.link,
    legs: track.carry(train, length),
    patience: train.patience,
    is_new: train.party_count > 1,
  }
}

pub spec fn Run.pods(self) -> [Pod] { @legs.map(leg => leg.pod) }

// The pods as they come to the far end.
pub fn Run.finish(self) -> List<Pod> {
  claim result.size == @legs.size
  claim every seat, leg in @legs {
    result[seat].id == leg.pod.id
      and result[seat].destination == leg.pod.destination
      and result[seat].course == leg.pod.course
      and result[seat].waited == leg.pod.waited + leg.wait
      and result[seat].due == leg.end()
  }

  var pods = List<Pod>()
  for leg in @legs {
    var pod = leg.pod
    pod.ride(leg.length, leg.wait, @patience)
    pods.push(pod)
  }

  pods
}
