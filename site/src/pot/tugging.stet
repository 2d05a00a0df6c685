// How bonds hold their specks together, and when they tear.
import shading { mix, saturate }
import ../rules/chain { Bond }
import ../rules/web { Web }
import ./specks { Speck }
import ./time
import ./vessel

const seconds_to_full_strength: F32 = 18

// From 0 for a new bond to 1 for one that's as strong as it will get.
pub fn strength(bond: Bond, tick: Int) -> F32 {
  saturate(time.seconds(tick - bond.born) / seconds_to_full_strength)
}

// A bond joined two specks that were close, and did so by this tick.
pub spec fn is_sound(bond: Bond, tick: Int) -> Bool {
  0 <= bond.length <= 2100 and bond.born <= tick
}

// Gives each bond a tug, and returns those that were overstretched.
pub fn pull(web: Web, edit protein: List<Speck>, tick: Int) -> List<Bond> {
  proved require protein.size == web.walls.size and specks.are_in_range(protein)
  proved require every bond in web.bonds { is_sound(bond, tick) }
  claim protein.size == old protein.size and specks.are_in_range(protein)
  claim every bond in result { tug(bond) returned true }
  claim every bond in web.bonds { result.has(bond) or tug(bond) returned false }

  var torn = List<Bond>()
  for bond in web.bonds {
    if tug(bond, edit protein, tick) { torn.push(bond) }
  }

  torn
}

// Draws a bond's specks toward the length that it wants. Returns whether it was overstretched.
fn tug(bond: Bond, edit protein: List<Speck>, tick: Int) -> Bool {
  proved require bond.a < protein.size and bond.b < protein.size and is_sound(bond, tick)
  proved require protein[bond.a].is_in_range() and protein[bond.b].is_in_range()

  // No bond tears unless it's much longer than it was when it formed, and none stretches for ever.
  spec apart = (old protein[bond.b].body.at - old protein[bond.a].body.at).length()
  claim if result { apart > F32(bond.length) / 1000 + 0.85 }
  claim if apart > F32(bond.length) / 1000 + 5 { result }

  span = protein[bond.b].body.at - protein[bond.a].body.at
  tightness = min(protein[bond.a].tightness, protein[bond.b].tightness)
  (length, stiffness) = (max(span.length(), 0.001), max(strength(bond, tick), tightness))
  wanted = mix(vessel.from_fine(bond.length), specks.radius * 1.7, max(stiffness * 0.08, tightness))
  shift = span * ((length - wanted) / length * mix(0.06, 0.3, stiffness))
  protein[bond.a].body.at += shift
  protein[bond.b].body.at -= shift
  length > wanted + mix(0.9, 2.2, stiffness) + tightness * 2
}
