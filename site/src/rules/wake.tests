// Three specks in a row, ten apart.
fn row(left: Int, y: Int) -> List<Point> { List.filled_by(3, k => Point { x: left + k * 10, y }) }

// Whether the first two are parted, and whether the last two are.
fn parted(cut: Wake) -> (Bool, Bool) {
  (cut.parts(Bond { a: 0, b: 1 }, cut.specks), cut.parts(Bond { a: 1, b: 2 }, cut.specks))
}

test "a cut stays between the same specks as they drift, until the tip comes back between them" {
  var cut = Wake(Point { x: 5, y: -9 }, row(0, 0))
  cut.move_tip(Point { x: 5, y: 9 })
  expect parted(cut) == (true, false)

  cut.move_specks(row(-10, 2))
  expect parted(cut) == (true, false)

  cut.move_tip(Point { x: -5, y: 9 })
  cut.move_tip(Point { x: -5, y: -9 })
  expect parted(cut) == (false, false)
}

test "a tip that's held still parts the specks that drift by on either side of it" {
  var cut = Wake(Point { x: 15, y: 5 }, row(0, 0))
  expect cut.parts(Bond { a: 1, b: 2 }, row(0, 9))
  cut.move_specks(row(0, 9))
  expect parted(cut) == (false, true)
}

// The claim leaves out such ties.
test "a tip that goes exactly through a speck parts it on the side where it would cut a bond" {
  y = each(-9, 9)
  path = Segment { from: Point { x: 10, y }, to: Point { x: 10, y: -y } }
  var cut = Wake(path.from, row(0, 0))
  cut.move_tip(path.to)
  is_first_cut = crossing.crosses(path, line_of(Bond { a: 0, b: 1 }, cut.specks))
  expect parted(cut) == (is_first_cut, not is_first_cut)
}
