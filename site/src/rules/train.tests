import ./samples { line_routes, sample_party }

fn ids(train: Train) -> List<Int> { train.riders.map(rider => Int(rider.pod.id)) }

fn waits(train: Train) -> List<Int> {
  List.filled_by(train.riders.size, seat => train.wait_at(seat))
}

test "two parties zip together in the order that they'll leave" {
  var train = Train.of(sample_party(0, 100, [1, 3, 5]), 60)
  expect train.couple(sample_party(10, 120, [2, 4]), line_routes())
  expect ids(train) == [0, 10, 1, 11, 2]
  expect waits(train) == [19, 0, 20, 1, 21]
}

test "a pod waits right up to its patience, and not a tick more" {
  var train = Train.of(sample_party(0, 100, [1]), 20)
  expect not train.couple(sample_party(1, 122, [2]), line_routes())
  expect train.couple(sample_party(1, 121, [2]), line_routes())
  expect waits(train) == [20, 0]
}

test "with no patience, pods couple only if they're already nose to tail and in order" {
  var train = Train.of(sample_party(0, 100, [5]), 0)
  expect not train.couple(sample_party(1, 100, [6]), line_routes())
  expect not train.couple(sample_party(1, 101, [4]), line_routes())
  expect train.couple(sample_party(1, 101, [5]), line_routes())
  expect waits(train) == [0, 0]
}

test "nobody waits for a pod that's taking another link" {
  var train = Train.of(sample_party(0, 100, [1]), 1000)
  expect not train.couple(sample_party(1, 105, [2], link: 1), line_routes())
}
