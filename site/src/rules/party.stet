// Splitting: how a train peels apart at a fork, or is cut because it's too long.
import ./pod { Pod, Tick }

// The most pods that a train may have.
pub type Limit = Size where it >= 1

// Pods that come to a link together, already nose to tail.
pub type Party { pub readonly link: Size, pub readonly due: Tick, pub readonly pods: List<Pod> }
  claim @pods.size > 0
  claim every seat, pod in @pods { pod.course.link == @link and pod.due == @due + seat }

pub fn Party.of(pod: Pod) -> Party {
  claim result.pods == [pod]

  Party { link: pod.course.link, due: pod.due, pods: [pod] }
}

// Keeps as many pods from the front as the limit allows, and returns those behind them.
pub fn Party.cut_to(edit self, limit: Limit) -> Party {
  proved require @pods.size > limit
  claim @pods == (old @pods)[..limit] and result.pods == (old @pods)[limit..]

  rest = Party { link: @link, due: @due + limit, pods: @pods[limit..] }
  @pods.truncate(limit)
  rest
}

// Whether a pod is right behind this party, and going the same way.
fn Party.is_followed_by(self, pod: Pod) -> Bool {
  pod.course.link == @link and pod.due == @due + @pods.size
}

// Cuts a line of pods wherever two neighbors part ways or have a gap between them.
pub fn split(pods: [Pod]) -> List<Party> {
  claim result.flat_map(party => party.pods) == pods
  claim every k in 1..result.size {
    result[k].link != result[k - 1].link
      or result[k].due != result[k - 1].due + result[k - 1].pods.size
  }

  var parties = List<Party>()
  var current = Party.of(pods.first() else return [])
  for pod in pods[1..] {
    if current.is_followed_by(pod) {
      current.pods.push(pod)
    } else {
      parties.push(replace(edit current, Party.of(pod)))
    }
  }

  parties.push(current)
  parties
}
