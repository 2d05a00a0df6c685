import shading { Vec2 }
import ./body { Body }

fn speck(exposure: F32) -> Speck { Speck { body: Body.resting(Vec2.zero()), exposure } }

test "a loose speck may join a cut piece, but can't bridge two" {
  var pieces = Pieces([], [speck(1), speck(0), speck(1)])
  expect pieces.merge(1, 2)
  expect not pieces.merge(0, 1)
}

test "twelve joined specks are curd, and eleven aren't" {
  var protein = List.filled(23, speck(0))
  bonds = List.filled_by(22, k => Bond { a: k, b: k + 1 }).filter(bond => bond.a != 11)
  Pieces(bonds, protein).label(edit protein)
  expect find_curd(protein) == List.filled_by(23, k => k < 12)
}
