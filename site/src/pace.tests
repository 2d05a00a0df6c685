// The ticks that each of these frames takes, after a first frame at 0.
fn ticks_at(frames: [F64]) -> List<Int> {
  var pace = Pace(0.0), taken = List<Int>()
  for frame in frames { taken.push(pace.take_ticks(frame)) }
  taken
}

test "at 60 frames a second each takes one tick, though it comes a little early or late" {
  expect ticks_at([16.0, 34.0, 49.0, 67.0, 83.0, 100.0]) == [1, 1, 1, 1, 1, 1]
}

test "at 120 frames a second, every other one takes a tick" {
  expect ticks_at([8.3, 16.7, 25.0, 33.3, 41.7, 50.0]) == [0, 1, 0, 1, 0, 1]
}

test "a long gap takes four ticks, and the rest isn't made up" {
  expect ticks_at([60_000.0, 60_016.0, 60_034.0]) == [4, 1, 1]
}
