// How sticky specks join into a web.
import random { Rng }
import ../rules/chain { Bond }
import ../rules/crossing { Point }
import ../rules/wake { Wake }
import ../rules/web { Web }
import ./bins { Bins }
import ./pieces { Pieces }
import ./specks { Speck }
import ./tugging { is_sound }
import ./vessel

const reach: F32 = 1.8

// Whether a bond lies across the cut that's being made, while the specks are at these points.
pub spec fn is_across(bond: Bond, cut: Wake?, points: [Point]) -> Bool {
  opaque
  cut is some(made)
    and made.has_ends_of(bond)
    and max(bond.a, bond.b) < points.size
    and made.parts(bond, points)
}

// Gives each two sticky specks that are near each other a chance to join, unless the knife has gone
// between them and is still pressed.
pub fn knit(
  edit web: Web,
  protein: [Speck],
  points: [Point],
  nearby: Bins,
  cut: Wake?,
  tick: Int,
  edit rng: Rng,
) {
  claim web.walls == old web.walls and every bond in old web.bonds { web.bonds.has(bond) }
  claim every bond in web.bonds {
    (old web.bonds).has(bond)
      or (bond.born == tick and is_sound(bond, tick) and not is_across(bond, cut, points))
  }

  var partners = List.filled(protein.size, List<Size>())
  for bond in web.bonds {
    partners[bond.a].push(bond.b)
    partners[bond.b].push(bond.a)
  }

  var pieces = Pieces(web.bonds, protein)
  nearby.each_pair(reach, (a, b) => {
    invariant every bond in web.bonds {
      (old web.bonds).has(bond)
        or (bond.born == tick and is_sound(bond, tick) and not is_across(bond, cut, points))
    }

    length = (protein[a].body.at - protein[b].body.at).length()
    chance = chance_to_join(protein[a], protein[b], length)
    if chance == 0 or not rng.chance(F64(chance)) { return }
    if partners[a].has(b) or not can_join(protein[a], partners[a], protein[b], partners[b]) {
      return
    }

    joined = Bond { a, b, born: tick, length: vessel.to_fine(length) }
    if cut is some(made) and made.parts(joined, points) { return }
    if not pieces.merge(a, b) { return }

    // The invariant's proof is slow to find without this.
    prove is_sound(joined, tick)
    web.join(joined)
    partners[a].push(b)
    partners[b].push(a)
  })
}

fn chance_to_join(one: Speck, other: Speck, length: F32) -> F32 {
  // Specks can only join if both are sticky, and they're close.
  claim if result != 0 {
    one.stickiness != 0 and other.stickiness != 0 and length < 2.09
  }

  chance = (one.stickiness * other.stickiness).powi(2) * (1.15 - length / reach) * 0.2
  if chance > 0 { chance } else { 0 }
}

// The web is an open lace, because specks take few partners and shun their partners' partners.
// Near a cut they take only those, so a piece closes up and the cut stays open.
fn can_join(one: Speck, of_one: [Size], other: Speck, of_other: [Size]) -> Bool {
  share_a_partner = of_one.any(partner => of_other.has(partner))
  partner_count = of_one.size + of_other.size
  if min(one.exposure, other.exposure) < 0.4 { return partner_count <= 5 and not share_a_partner }
  partner_count <= 9 and share_a_partner and not (one.is_on_cut() and other.is_on_cut())
}
