import ./rules/samples as rule_samples { line_routes, sample_party }
import ./rules/track { Track }
import ./rules/train { Train }

test "each pod is counted from when it comes to its link until it has arrived" {
  var train = Train.of(sample_party(0, 10, [1, 2, 3]), 60), track = Track(), fleet = Fleet()
  expect train.couple(sample_party(3, 33, [4]), line_routes())
  fleet.schedule(Run(train, edit track, 100))

  for _ in 1..33 { _ = fleet.advance() }
  expect fleet.totals.pods == 3
  expect fleet.advance() == [3]
  expect fleet.totals.typical_train() == 4 and fleet.average_wait() == 0
  expect fleet.totals.drag_saved().to_fixed(3) == "0.525"

  // The first three get to their berths at tick 37, which the picture shows at 55, and wait for 20.
  for _ in 34..=60 { _ = fleet.advance() }
  expect fleet.average_wait() == F64(3 * 5) / 4
  for _ in 61..=100 { _ = fleet.advance() }
  expect fleet.average_wait() == 15

  for _ in 101..133 + turn_cells { _ = fleet.advance() }
  expect fleet.totals.pods == 1
  _ = fleet.advance()
  expect fleet.totals == Totals {} and fleet.rides.all(ride => ride is none)
}
