// The pieces that the bonds join the specks into.
import graph { UnionFind }
import ../rules/chain { Bond }
import ./specks { Speck }

// A clump of fewer specks than this would slip through the sieve, so it counts as whey.
const smallest_curd = 12

// A piece is known by the number of its first speck. `is_cut` has an entry for each number.
pub type Pieces { joined: UnionFind, is_cut: List<Bool> }

pub fn Pieces.new(bonds: [Bond], protein: [Speck]) -> Pieces {
  var joined = UnionFind(), is_cut = List.filled(protein.size, false)
  for bond in bonds { _ = joined.union(bond.a, bond.b) }
  for index, speck in protein {
    if speck.is_on_cut() { is_cut[joined.find(index)] = true }
  }

  Pieces { joined, is_cut }
}

// Makes one piece of two specks' pieces. Returns false, and leaves them apart, if both are cut.
pub fn Pieces.merge(edit self, one: Size, other: Size) -> Bool {
  (a, b) = (@joined.find(one), @joined.find(other))
  if a != b and @is_cut[a] and @is_cut[b] { return false }
  _ = @joined.union(a, b)
  @is_cut[@joined.find(a)] = @is_cut[a] or @is_cut[b]
  true
}

// Tells each speck which piece it's in.
pub fn Pieces.label(self, edit protein: List<Speck>) {
  for speck, piece in @joined.labels(protein.size) { protein[speck].piece = u32(piece) }
}

// Whether each speck is part of a piece that's large enough to be curd.
pub fn find_curd(protein: [Speck]) -> List<Bool> {
  var sizes = List.filled(protein.size, 0)
  for speck in protein { sizes[speck.piece] += 1 }
  protein.map(speck => sizes[speck.piece] >= smallest_curd)
}
