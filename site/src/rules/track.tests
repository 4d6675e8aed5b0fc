import ./samples { line_routes, sample_party }

fn lanes_of(legs: [Leg]) -> List<(Int, Int)> {
  legs.map(leg => (Int(leg.entry_lane), Int(leg.lane)))
}

fn nonstop(due: Int, size: Size) -> Train {
  Train.of(sample_party(0, due, List.filled(size, 0)), 0)
}

test "trains share a lane unless they'd be too close" {
  var track = Track()
  expect lanes_of(track.carry(nonstop(10, 2), 100)) == [(0, 0), (0, 0)]
  expect lanes_of(track.carry(nonstop(14, 2), 100)) == [(1, 1), (1, 1)]
  expect lanes_of(track.carry(nonstop(14, 1), 100)) == [(2, 2)]
  expect lanes_of(track.carry(nonstop(15, 1), 100)) == [(0, 0)]
}

test "pods roll up beside a forming train, and each slides into its own berth" {
  var train = Train.of(sample_party(0, 100, [1, 3]), 60)
  expect train.couple(sample_party(10, 101, [2, 4]), line_routes())
  expect train.couple(sample_party(20, 130, [0]), line_routes())

  var track = Track()
  legs = track.carry(train, 100)
  expect lanes_of(legs) == [(1, 0), (1, 0), (2, 0), (1, 0), (2, 0)]
  expect legs.map(leg => Int(leg.berth)) == [28, 27, 26, 25, 24]
  expect legs.map(leg => Int(leg.wait)) == [0, 31, 31, 32, 32]

  // A pod that's passing through goes around them.
  expect lanes_of(track.carry(nonstop(120, 1), 100)) == [(2, 2)]
}
