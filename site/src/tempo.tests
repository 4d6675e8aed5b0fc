test "part of a tick is carried over to the next frame" {
  var tempo = Tempo()
  expect List.filled_by(4, _ => tempo.pass(0.25, 1)) == [7, 8, 7, 8]
  expect tempo.pass(0.25, 3) == 22 and tempo.pass(0.25, 0) == 0 and tempo.unspent == 0.5
}

test "hurrying adds about 1,200 ticks, at no more than 240 a second" {
  var tempo = Tempo()
  tempo.hurry()
  expect tempo.is_hurrying()
  frames = List.filled_by(80, _ => tempo.pass(0.25, 1))
  expect frames.sum() == 600 + 1199 and frames.max() == 8 + 60 and not tempo.is_hurrying()
}

test "one frame that's slow or paused ends the hurry" {
  var tempo = Tempo()
  tempo.hurry()
  _ = tempo.pass(0, each(0.0, 0.3))
  expect not tempo.is_hurrying() and tempo.pass(0.25, 1) == 7
}
