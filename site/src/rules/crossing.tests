fn segment(x1: Coordinate, y1: Coordinate, x2: Coordinate, y2: Coordinate) -> Segment {
  Segment { from: Point { x: x1, y: y1 }, to: Point { x: x2, y: y2 } }
}

const bond = segment(0, 0, 10, 0)

test "a stroke across a bond crosses it, in either direction" {
  expect crosses(segment(4, -3, 6, 3), bond)
  expect crosses(segment(6, 3, 4, -3), bond)
}

test "a stroke that stops short, passes by, runs along or stands still doesn't" {
  expect not crosses(segment(5, -9, 5, -1), bond)
  expect not crosses(segment(11, -3, 11, 3), bond)
  expect not crosses(segment(-5, 0, 15, 0), bond)
  expect not crosses(segment(5, 0, 5, 0), bond)
}

test "a knife that pauses exactly on a bond crosses it once" {
  expect crosses(segment(5, -3, 5, 0), bond) != crosses(segment(5, 0, 5, 3), bond)
}

test "a stroke exactly through a speck parts the strand on one side of it" {
  stroke = segment(10, -3, 10, 3)
  expect crosses(stroke, bond) != crosses(stroke, segment(10, 0, 20, 0))
}

test "the longest segments don't overflow" {
  far = max_coordinate
  expect crosses(segment(-far, -far, far, far), segment(-far, far, far, -far))
}

test "a bond passes over the points that it sweeps, as it slides or turns, and no others" {
  at = Point { x: 5, y: 2 }
  expect passes_over(at, bond, segment(1, 4, 11, 4)) and passes_over(at, segment(1, 4, 11, 4), bond)
  expect passes_over(at, bond, segment(0, 0, 0, 10))
  expect not passes_over(at, bond, segment(0, 1, 10, 1))
  expect not passes_over(at, bond, segment(20, 4, 30, 4))
  expect not passes_over(at, bond, segment(-20, 4, -10, 4))
}

test "a bond that pauses exactly on the tip passes over it once" {
  (at, paused) = (Point { x: 5, y: 2 }, segment(0, 2, 10, 2))
  expect passes_over(at, bond, paused) != passes_over(at, paused, segment(0, 4, 10, 4))
}
