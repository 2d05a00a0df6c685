// How sticky specks join into a web, and how the web holds together.
import graph { UnionFind }
import random { Rng }
import shading { mix, saturate }
import ../rules/chain { Bond, Wall }
import ../rules/web { Web }
import ./bins { Bins }
import ./specks { Speck }
import ./time
import ./vessel

const reach: F32 = 1.8
const seconds_to_firm: F32 = 18

// A clump of fewer specks than this would slip through the sieve, so it counts as whey.
const smallest_curd = 12

// From 0 for a new bond to 1 for one that's as strong as it will get.
pub fn firmness(bond: Bond, tick: Int) -> F32 {
  saturate(time.seconds(tick - bond.born) / seconds_to_firm)
}

// Gives each two sticky specks that are near each other a chance to join.
pub fn knit(edit web: Web, protein: [Speck], nearby: Bins, tick: Int, edit rng: Rng) {
  var partners = List.filled(protein.size, List<Size>())
  for bond in web.bonds {
    partners[bond.a].push(bond.b)
    partners[bond.b].push(bond.a)
  }

  nearby.each_pair(reach, (a, b) => {
    length = (protein[a].body.at - protein[b].body.at).length()
    chance = (protein[a].stickiness * protein[b].stickiness).powi(2) * (1.15 - length / reach) * 0.2
    if chance <= 0 or not rng.chance(F64(chance)) { return }
    if partners[a].has(b) or not has_room(partners[a], partners[b]) { return }
    web.join(Bond { a, b, born: tick, length: vessel.to_fine(length) })
    partners[a].push(b)
    partners[b].push(a)
  })
}

// The web is an open lace, because specks take few partners and shun their partners' partners.
fn has_room(of_one: [Size], of_other: [Size]) -> Bool {
  of_one.size + of_other.size <= 5 and not of_one.any(partner => of_other.has(partner))
}

// Each bond draws its specks toward the length that it wants, or tears if it's stretched too far.
pub fn pull(edit web: Web, edit protein: List<Speck>, tick: Int) {
  var torn = List<Bond>()
  for bond in web.bonds {
    span = protein[bond.b].body.at - protein[bond.a].body.at
    (length, firm) = (max(span.length(), 0.001), firmness(bond, tick))
    wanted = mix(vessel.from_fine(bond.length), 1, firm * 0.15)
    if length > wanted + mix(0.9, 2.2, firm) { torn.push(bond) }
    tug = span * ((length - wanted) / length * mix(0.06, 0.3, firm))
    protein[bond.a].body.at += tug
    protein[bond.b].body.at -= tug
  }

  web.tear(torn)
}

fn wall_touched_by(speck: Speck) -> Wall? {
  if speck.stickiness < 0.5 { return none }
  if speck.body.at.x < specks.radius * 2 { return Wall.left }
  if speck.body.at.x > vessel.width - specks.radius * 2 { return Wall.right }
  none
}

// A sticky speck that touches a side of the pot clings to it, until it's pulled off.
pub fn cling(edit web: Web, edit protein: List<Speck>) {
  for index, edit speck in protein {
    wall = wall_touched_by(speck)
    web.cling(index, wall)
    if wall is none { continue }
    speck.body.at.x = if wall == Wall.left { specks.radius } else { vessel.width - specks.radius }
    speck.body.at.y = mix(speck.body.at.y, speck.body.was.y, 0.95)
  }
}

// Whether each speck is part of a piece that's large enough to be curd.
pub fn find_curd(web: Web) -> List<Bool> {
  var joined = UnionFind()
  for bond in web.bonds { _ = joined.union(bond.a, bond.b) }
  pieces = joined.labels(web.walls.size)
  var sizes = List.filled(pieces.size, 0)
  for piece in pieces { sizes[piece] += 1 }
  pieces.map(piece => sizes[piece] >= smallest_curd)
}
