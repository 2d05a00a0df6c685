fn segment(x1: Coordinate, y1: Coordinate, x2: Coordinate, y2: Coordinate) -> Segment {
  Segment { from: Point { x: x1, y: y1 }, to: Point { x: x2, y: y2 } }
}

const bond = segment(0, 0, 10, 0)

test "a stroke across a bond crosses it, in either direction" {
  expect crosses(segment(4, -3, 6, 3), bond)
  expect crosses(segment(6, 3, 4, -3), bond)
}

test "a stroke that stops short, passes by, runs along or stands still doesn't" {
  expect not crosses(segment(5, -9, 5, -1), bond)
  expect not crosses(segment(11, -3, 11, 3), bond)
  expect not crosses(segment(-5, 0, 15, 0), bond)
  expect not crosses(segment(5, 0, 5, 0), bond)
}

test "a knife that pauses exactly on a bond crosses it once" {
  expect crosses(segment(5, -3, 5, 0), bond) != crosses(segment(5, 0, 5, 3), bond)
}

test "a stroke exactly through a speck parts the strand on one side of it" {
  stroke = segment(10, -3, 10, 3)
  expect crosses(stroke, bond) != crosses(stroke, segment(10, 0, 20, 0))
}

test "the longest segments don't overflow" {
  far = max_coordinate
  expect crosses(segment(-far, -far, far, far), segment(-far, far, far, -far))
}
