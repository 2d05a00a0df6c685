// How sticky specks join into a web, and how the web holds together.
import random { Rng }
import shading { Vec2, mix, saturate }
import ../rules/chain { Bond, Wall }
import ../rules/crossing { Point }
import ../rules/wake { Wake }
import ../rules/web { Web }
import ./bins { Bins }
import ./flow { Flow }
import ./pieces { Pieces }
import ./specks { Speck }
import ./time
import ./vessel

const reach: F32 = 1.8
const seconds_to_full_strength: F32 = 18

// In units a second. It takes a current this fast to drag a clinging speck along its wall. The
// spoon's are faster, but in a firm pot the flame's are under half of it.
const dragging_speed: F32 = 0.5

// From 0 for a new bond to 1 for one that's as strong as it will get.
pub fn strength(bond: Bond, tick: Int) -> F32 {
  saturate(time.seconds(tick - bond.born) / seconds_to_full_strength)
}

// A bond joined two specks that were close, and did so by this tick.
pub spec fn is_sound(bond: Bond, tick: Int) -> Bool {
  0 <= bond.length <= 2100 and bond.born <= tick
}

// Whether a bond lies across the cut that's being made, while the specks are at these points.
pub spec fn is_across(bond: Bond, cut: Wake?, points: [Point]) -> Bool {
  opaque
  cut is some(made)
    and made.has_ends_of(bond)
    and max(bond.a, bond.b) < points.size
    and made.parts(bond, points)
}

// Gives each two sticky specks that are near each other a chance to join, unless the knife has gone
// between them and is still pressed.
pub fn knit(
  edit web: Web,
  protein: [Speck],
  points: [Point],
  nearby: Bins,
  cut: Wake?,
  tick: Int,
  edit rng: Rng,
) {
  claim web.walls == old web.walls and every bond in old web.bonds { web.bonds.has(bond) }
  claim every bond in web.bonds {
    (old web.bonds).has(bond)
      or (bond.born == tick and is_sound(bond, tick) and not is_across(bond, cut, points))
  }

  var partners = List.filled(protein.size, List<Size>())
  for bond in web.bonds {
    partners[bond.a].push(bond.b)
    partners[bond.b].push(bond.a)
  }

  var pieces = Pieces(web.bonds, protein)
  nearby.each_pair(reach, (a, b) => {
    invariant every bond in web.bonds {
      (old web.bonds).has(bond)
        or (bond.born == tick and is_sound(bond, tick) and not is_across(bond, cut, points))
    }

    length = (protein[a].body.at - protein[b].body.at).length()
    chance = chance_to_join(protein[a], protein[b], length)
    if chance == 0 or not rng.chance(F64(chance)) { return }
    if partners[a].has(b) or not can_join(protein[a], partners[a], protein[b], partners[b]) {
      return
    }

    joined = Bond { a, b, born: tick, length: vessel.to_fine(length) }
    if cut is some(made) and made.parts(joined, points) { return }
    if not pieces.merge(a, b) { return }

    // The invariant's proof is slow to find without this.
    prove is_sound(joined, tick)
    web.join(joined)
    partners[a].push(b)
    partners[b].push(a)
  })
}

fn chance_to_join(one: Speck, other: Speck, length: F32) -> F32 {
  // Specks can only join if both are sticky, and they're close.
  claim if result != 0 {
    one.stickiness != 0 and other.stickiness != 0 and length < 2.09
  }

  chance = (one.stickiness * other.stickiness).powi(2) * (1.15 - length / reach) * 0.2
  if chance > 0 { chance } else { 0 }
}

// The web is an open lace, because specks take few partners and shun their partners' partners.
// Near a cut they take only those, so a piece closes up and the cut stays open.
fn can_join(one: Speck, of_one: [Size], other: Speck, of_other: [Size]) -> Bool {
  share_a_partner = of_one.any(partner => of_other.has(partner))
  partner_count = of_one.size + of_other.size
  if min(one.exposure, other.exposure) < 0.4 { return partner_count <= 5 and not share_a_partner }
  partner_count <= 9 and share_a_partner and not (one.is_on_cut() and other.is_on_cut())
}

// Gives each bond a tug, and returns those that were overstretched.
pub fn pull(web: Web, edit protein: List<Speck>, tick: Int) -> List<Bond> {
  proved require protein.size == web.walls.size and specks.are_in_range(protein)
  proved require every bond in web.bonds { is_sound(bond, tick) }
  claim protein.size == old protein.size and specks.are_in_range(protein)
  claim every bond in result { tug(bond) returned true }
  claim every bond in web.bonds { result.has(bond) or tug(bond) returned false }

  var torn = List<Bond>()
  for bond in web.bonds {
    if tug(bond, edit protein, tick) { torn.push(bond) }
  }

  torn
}

// Draws a bond's specks toward the length that it wants. Returns whether it was overstretched.
fn tug(bond: Bond, edit protein: List<Speck>, tick: Int) -> Bool {
  proved require bond.a < protein.size and bond.b < protein.size and is_sound(bond, tick)
  proved require protein[bond.a].is_in_range() and protein[bond.b].is_in_range()

  // No bond tears unless it's much longer than it was when it formed, and none stretches for ever.
  spec apart = (old protein[bond.b].body.at - old protein[bond.a].body.at).length()
  claim if result { apart > F32(bond.length) / 1000 + 0.85 }
  claim if apart > F32(bond.length) / 1000 + 5 { result }

  span = protein[bond.b].body.at - protein[bond.a].body.at
  tightness = min(protein[bond.a].tightness, protein[bond.b].tightness)
  (length, stiffness) = (max(span.length(), 0.001), max(strength(bond, tick), tightness))
  wanted = mix(vessel.from_fine(bond.length), specks.radius * 1.7, max(stiffness * 0.08, tightness))
  shift = span * ((length - wanted) / length * mix(0.06, 0.3, stiffness))
  protein[bond.a].body.at += shift
  protein[bond.b].body.at -= shift
  length > wanted + mix(0.9, 2.2, stiffness) + tightness * 2
}

fn wall_touched_by(speck: Speck) -> Wall? {
  if speck.stickiness < 0.5 or speck.tightness > 0.1 { return none }
  if speck.body.at.x < specks.radius * 2 { return Wall.left }
  if speck.body.at.x > vessel.width - specks.radius * 2 { return Wall.right }
  none
}

// The speck's center is one radius from that wall, and no higher than the rim. The left wall is at
// 0, and the right is at 66.
pub spec fn touches(speck: Speck, wall: Wall) -> Bool {
  speck.body.at.y >= vessel.rim_y
    and speck.body.at.x == match wall {
      :left => specks.radius
      :right => 66 - specks.radius
    }
}

// Each speck that's marked as clinging to a wall really touches it.
pub spec fn are_true_marks(walls: [Wall?], protein: [Speck]) -> Bool {
  walls.size == protein.size and every index, mark in walls {
    if mark is some(wall) { touches(protein[index], wall) }
  }
}

// Each speck that clung before and still does is as high as it was, if the current there is gentle.
pub spec fn have_held_fast(
  protein: [Speck],
  walls: [Wall?],
  before: [Vec2],
  walls_before: [Wall?],
  flow: Flow,
) -> Bool {
  every index, at in before {
    is_gentle = flow.velocity_at(at).length() < 0.5
    if is_gentle and walls_before[index] is not none and walls[index] is not none {
      identical(protein[index].body.at.y, at.y)
    }
  }
}

// A speck that's marked is near that wall, and one in the pot that's sticky and slack is marked if
// it's near one. The rim is at -3.5, and a little is allowed for rounding.
spec fn is_fairly_marked(speck: Speck, before: Vec2, mark_before: Wall?, mark: Wall?) -> Bool {
  is_in_pot = -3.49 < speck.body.at.y < 40
    and -3.49 < speck.body.was.y < 40
    and (mark_before is none or -3.49 < before.y)
  (x, can_cling) =
    (speck.body.at.x, is_in_pot and speck.stickiness >= 0.5 and speck.tightness <= 0.1)
  (if mark == Wall.left { x < 0.65 })
    and (if mark == Wall.right { x > 65.35 })
    and (if can_cling and (x < 0.63 or x > 65.37) { mark is not none })
}

// A sticky speck that touches a side of the pot clings to it, until it's pulled off, is pushed over
// the rim, or tightens. `before` has the specks' places at the start of the tick.
pub fn cling(edit web: Web, edit protein: List<Speck>, before: [Vec2], flow: Flow) {
  proved require protein.size == web.walls.size == before.size
  claim are_true_marks(web.walls, protein) and web.bonds == old web.bonds
  claim protein.size == old protein.size and (old web.is_set() or not web.is_set())
  claim if specks.are_in_range(old protein) { specks.are_in_range(protein) }
  claim have_held_fast(protein, web.walls, before, old web.walls, flow)

  // No speck is snatched to a wall from afar, and none that could cling is passed over.
  claim every index, speck in old protein {
    is_fairly_marked(speck, before[index], (old web.walls)[index], web.walls[index])
  }

  for index, edit speck in protein {
    invariant every done in 0..index {
      is_fairly_marked((old protein)[done], before[done], (old web.walls)[done], web.walls[done])
    }

    invariant every next in index..protein.size { web.walls[next] == (old web.walls)[next] }

    holds_fast =
      web.walls[index] is not none and flow.velocity_at(before[index]).length() < dragging_speed
    held_y = if holds_fast { before[index].y } else { mix(speck.body.at.y, speck.body.was.y, 0.95) }
    wall = if held_y >= vessel.rim_y { wall_touched_by(speck) } else { none }
    web.cling(index, wall)
    if wall is none { continue }
    speck.body.at.x = if wall == Wall.left { specks.radius } else { vessel.width - specks.radius }
    speck.body.at.y = held_y
  }
}

// Whey leaves by the cut faces, so a speck is less exposed for each bond between it and one.
pub fn spread_exposure(web: Web, edit protein: List<Speck>) {
  claim if specks.are_in_range(old protein) { specks.are_in_range(protein) }
  claim if (every speck in old protein { speck.is_slack() }) {
    every speck in protein { speck.is_slack() }
  }

  for bond in web.bonds {
    (a, b) = (protein[bond.a].exposure, protein[bond.b].exposure)
    protein[bond.a].exposure = max(a, b * 0.93)
    protein[bond.b].exposure = max(b, a * 0.93)
  }
}
