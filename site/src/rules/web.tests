// Two strands, 0-1-3 above and 0-2-3 below, join the left wall to the right.
const diamond: List<Point> = [
  Point { x: 0, y: 0 },
  Point { x: 10, y: -10 },
  Point { x: 10, y: 10 },
  Point { x: 20, y: 0 },
]

fn set_web() -> Web {
  var web = Web(4)
  web.cling(0, Wall.left)
  web.cling(3, Wall.right)
  for (a, b) in [(0, 1), (1, 3), (0, 2), (2, 3)] { web.join(Bond { a, b }) }
  web.test_the_set()
  web
}

fn downward(
  x: crossing.Coordinate,
  top: crossing.Coordinate,
  bottom: crossing.Coordinate,
) -> Segment {
  Segment { from: Point { x, y: top }, to: Point { x, y: bottom } }
}

test "the pot stays set until the knife parts the last strand" {
  var web = set_web()
  expect web.cut(downward(5, -20, 0), diamond) == [Bond { a: 0, b: 1 }]
  expect web.is_set() and web.bonds.size == 3

  expect web.cut(downward(15, 0, 20), diamond) == [Bond { a: 2, b: 3 }]
  expect not web.is_set() and web.bonds.size == 2
}

test "a web that lets go of a wall is no longer set" {
  var web = set_web()
  web.cling(3, none)
  expect not web.is_set()
}

test "a web that's torn in two is no longer set" {
  var web = set_web()
  web.tear([Bond { a: 0, b: 1 }, Bond { a: 2, b: 3 }])
  expect not web.is_set() and web.bonds == [Bond { a: 1, b: 3 }, Bond { a: 0, b: 2 }]
}
