import ./samples { sample_pod }

fn ids(parties: [Party]) -> List<List<Int>> {
  parties.map(party => party.pods.map(pod => Int(pod.id)))
}

test "a train parts where its pods take different links" {
  pods = [sample_pod(0, 10), sample_pod(1, 11), sample_pod(2, 12, link: 5)]
  expect ids(split(pods)) == [[0, 1], [2]]
  expect split(pods).map(party => party.due) == [10, 12]
}

test "a train parts at the gap that a pod leaves when it gets off" {
  expect ids(split([sample_pod(0, 10), sample_pod(2, 12)])) == [[0], [2]]
  expect split([]).is_empty()
}
