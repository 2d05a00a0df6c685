const walls: List<Wall?> = [Wall.left, none, none, none, Wall.right]

fn bonds_of(pairs: [(Size, Size)]) -> List<Bond> { pairs.map(((a, b)) => Bond { a, b }) }

test "a chain is found whatever the order and direction of its bonds" {
  expect find(bonds_of([(4, 3), (2, 1), (0, 1), (2, 3)]), walls) == some([4, 3, 2, 1, 0])
}

test "the shortest chain is chosen" {
  expect find(bonds_of([(0, 1), (1, 2), (2, 3), (3, 4), (1, 4)]), walls) == some([4, 1, 0])
}

test "two webs that each touch one wall don't span the pot" {
  expect find(bonds_of([(0, 1), (1, 2), (3, 4)]), walls) is none
}

test "an empty pot has no chain" { expect find([], []) is none }
