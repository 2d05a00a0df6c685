// The bonds between protein specks. Other modules can only change a Web through these methods, so
// its rules hold whatever the specks do.
import ./chain { Bond, Wall }
import ./crossing { Point, Segment }

// `walls` has an entry for each speck. `span` is the chain by which the pot was declared set.
pub type Web {
  pub readonly walls: List<Wall?>,
  pub readonly bonds: List<Bond> = [],
  pub readonly span: List<Size>? = none,
}
  claim every bond in @bonds { bond.a < @walls.size and bond.b < @walls.size }
  claim if @span is some(specks) { chain.spans(specks, @bonds, @walls) }
  // A set is only withdrawn when no chain is left, and only a search declares one.
  claim every pub method except [test_the_set] { @is_set() == (old @is_set() and @is_spanned()) }

// Some chain reaches from wall to wall, whether or not it has been found yet.
pub spec fn Web.is_spanned(self) -> Bool {
  any specks: List<Size> { chain.spans(specks, @bonds, @walls) }
}

pub fn Web.new(speck_count: Size) -> Web {
  claim result.walls.size == speck_count and result.bonds.is_empty() and not result.is_set()

  Web { walls: List.filled(speck_count, none) }
}

pub fn Web.is_set(self) -> Bool { @span is not none }

// Declares the pot set if, and only if, a chain of bonds reaches from wall to wall.
pub fn Web.test_the_set(edit self) {
  claim @is_set() == @is_spanned()
  claim @bonds == old @bonds and @walls == old @walls

  @span = chain.find(@bonds, @walls)
}

pub fn Web.join(edit self, bond: Bond) {
  require bond.a < @walls.size and bond.b < @walls.size
  claim @bonds == old @bonds + [bond] and @walls == old @walls

  @bonds.push(bond)
}

// Sticks a speck to a wall, or with none, lets it go.
pub fn Web.cling(edit self, speck: Size, wall: Wall?) {
  require speck < @walls.size
  claim @walls[speck] == wall and @bonds == old @bonds and @walls.size == old @walls.size
  claim every other, was in old @walls { other == speck or @walls[other] == was }

  if @walls[speck] == wall { return }
  @walls[speck] = wall
  if @span is not none { @span = chain.find(@bonds, @walls) }
}

pub fn Web.leave_the_walls(edit self) {
  claim @bonds == old @bonds and not @is_set()
  claim @walls.size == old @walls.size and every wall in @walls { wall is none }

  (@walls, @span) = (List.filled(@walls.size, none), none)
}

// Breaks these bonds.
pub fn Web.tear(edit self, torn: [Bond]) {
  claim @bonds == (old @bonds).filter(bond => not torn.has(bond)) and @walls == old @walls

  if torn.is_empty() { return }
  @bonds.retain(bond => not torn.has(bond))
  if @span is not none { @span = chain.find(@bonds, @walls) }
}

pub fn is_crossed(bond: Bond, stroke: Segment, specks: [Point]) -> Bool {
  crossing.crosses(stroke, Segment { from: specks[bond.a], to: specks[bond.b] })
}

// Draws the knife along `stroke`, while the specks are at these points. Returns the bonds it broke.
pub fn Web.cut(edit self, stroke: Segment, specks: [Point]) -> List<Bond> {
  require specks.size == @walls.size
  claim @bonds == (old @bonds).filter(bond => not is_crossed(bond, stroke, specks))
  claim result == (old @bonds).filter(bond => is_crossed(bond, stroke, specks))
  claim @bonds.size + result.size == old @bonds.size and @walls == old @walls

  broken = @bonds.filter(bond => is_crossed(bond, stroke, specks))
  @bonds.retain(bond => not is_crossed(bond, stroke, specks))
  if @span is not none { @span = chain.find(@bonds, @walls) }
  broken
}
