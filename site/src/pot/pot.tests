import random
import shading { vec2 }
import ../rules/chain { Bond }
import ./making { bring_to, dice, just_set, run_for, stir_for }

test "milk that's left alone drifts, and stays milk" {
  var pot = Pot(1)
  start = pot.specks[0].body.at
  run_for(edit pot, 10)
  expect (pot.specks[0].body.at - start).length() > 1
  expect pot.specks.all(speck => vessel.pot.distance(speck.body.at) < 0 and speck.body.at.y > -1)
  expect (pot.protein.in_whey, pot.fat.in_whey) == (3300, 3600)
}

test "only specks that meet the rennet turn sticky" {
  var pot = Pot(1)
  pot.drip(vec2(10, -6))
  run_for(edit pot, 2)
  expect pot.specks.count(speck => speck.stickiness > 0) > 20
  expect pot.specks.all(speck => speck.stickiness == 0 or speck.body.at.x < 25)
}

test "stirring brings the rennet to more specks" {
  var still = Pot(1)
  still.drip(vec2(33, -6))
  var stirred = copy still
  run_for(edit still, 5)
  stir_for(edit stirred, 5)
  expect stirred.specks.count(speck => speck.has_met_rennet) * 2
    > still.specks.count(speck => speck.has_met_rennet) * 3
}

test "a stirred pot sets, by a chain whose ends really touch the walls" {
  set_time_limit(3m)
  pot = just_set(each(1, 2, 3))
  chain = (pot.web.span else panic("it never set")).map(speck => pot.specks[speck].body.at)
  expect 8 < time.seconds(pot.tick) < 30
  expect chain[0].x > vessel.width - 1 and chain[chain.size - 1].x < 1
  for k in 1..chain.size { expect (chain[k] - chain[k - 1]).length() < 4 }
}

test "the web takes up nearly all the protein, and never bonds a pair twice" {
  set_time_limit(3m)
  var pot = just_set()
  run_for(edit pot, 25)
  expect pot.web.is_set() and pot.protein.in_curd > 3000
  expect Set.of(pot.web.bonds.map(bond => (bond.a, bond.b))).size == pot.web.bonds.size
  expect pot.web.bonds.all(
    bond => pot.specks[bond.a].has_met_rennet and pot.specks[bond.b].has_met_rennet
  )
}

// The specks that are in pieces of twelve or more, found by following the bonds out from each.
fn in_large_pieces(pot: Pot) -> List<Bool> {
  var partners = List.filled(pot.specks.size, List<Size>())
  for bond in pot.web.bonds {
    partners[bond.a].push(bond.b)
    partners[bond.b].push(bond.a)
  }

  List.filled_by(pot.specks.size, speck => {
    var piece: List<Size> = [speck], next = 0
    while next < piece.size < 12 {
      for partner in partners[piece[next]] {
        if not piece.has(partner) { piece.push(partner) }
      }

      next += 1
    }

    piece.size >= 12
  })
}

test "within a tenth of a second, the curd's protein is that of the large pieces" {
  set_time_limit(3m)
  var pot = just_set()
  match each("rested", "stirred", "diced") {
    "stirred" => stir_for(edit pot, 3)
    "diced" => for x in 1..33 { pot.cut(vec2(F32(x) * 2, -5), vec2(F32(x) * 2, 40)) }
    else => run_for(edit pot, 3)
  }

  // The sieve holds the bonds as they are, while the ledger catches up.
  pot.lift()
  for _ in 0..6 { pot.step() }
  wanted = in_large_pieces(pot)
  expect pot.protein.portions.map(portion => portion.place == :curd) == wanted
  expect wanted.has(true) and wanted.has(false)
}

test "stirring a young web tears it" {
  var pot = just_set()
  before = copy pot.web.bonds
  stir_for(edit pot, 3)
  expect before.count(bond => not pot.web.bonds.has(bond)) > 20
}

// How much longer a bond is drawn than it was when it formed.
fn stretch_of(bond: Bond, pot: Pot) -> F32 {
  (pot.specks[bond.a].body.at - pot.specks[bond.b].body.at).length() - F32(bond.length) / 1000
}

// The proof measures a bond partway through a tick, when the spoon and its neighbors have pulled it
// farther. This measures it as it's drawn.
test "in a young web or a firm one, only a bond that's seen to be stretched tears" {
  set_time_limit(3m)
  var pot = just_set(), torn = 0
  run_for(edit pot, each(0, 20))
  for tick in 0..240 {
    before = copy pot
    pot.stir(vec2(5 + F32(tick % 120) / 2, 16), vec2(30, 0))
    pot.step()
    kept = Set.of(pot.web.bonds)
    lost = before.web.bonds.filter(bond => not kept.has(bond))
    expect lost.all(bond => stretch_of(bond, before) > 0.2)
    expect pot.web.bonds.all(bond => stretch_of(bond, pot) < 2.5)
    torn += lost.size
  }

  expect torn > 10
}

test "a cut from top to bottom breaks the bonds across it, and no others" {
  var pot = just_set()
  kept = pot.web.bonds.filter(
    bond => (pot.specks[bond.a].body.at.x < 20) == (pot.specks[bond.b].body.at.x < 20)
  )
  expect kept.size < pot.web.bonds.size

  pot.cut(vec2(20, -5), vec2(20, 40))
  expect pot.web.bonds == kept and not pot.web.is_set()
}

test "cut pieces weep, shrink and sink, and don't join up again" {
  set_time_limit(3m)
  var pot = just_set()
  run_for(edit pot, 15)
  expect pot.droplets.is_empty() and pot.specks.all(speck => speck.tightness == 0)

  dice(edit pot)
  run_for(edit pot, 2)
  expect pot.droplets.size > 50

  run_for(edit pot, 16)
  curd = pot.specks.filter(speck => speck.curdled > 0.5)
  expect curd.count(speck => speck.body.at.y < 6) < 20
  expect Set.of(curd.map(speck => speck.piece)).size >= 8 and not pot.web.is_set()
}

test "a firm web keeps its fat when it's cut, and a young one lets it float away" {
  set_time_limit(2m)
  var hasty = just_set(each(1, 2))
  var patient = copy hasty
  run_for(edit patient, 28)
  expect hasty.grip() < 0.3 and patient.grip() > 0.85

  dice(edit hasty)
  dice(edit patient)
  run_for(edit hasty, 20)
  run_for(edit patient, 20)
  expect hasty.fat.in_curd < 1200 and patient.fat.in_curd > 2900
  expect hasty.beads.count(bead => not bead.is_trapped() and bead.body.at.y < 5) > 120

  // Each bead that's counted in the curd is really there.
  for index, bead in patient.beads {
    if not patient.fat.is_in_curd(index) { continue }
    expect patient.specks.any(
      speck => speck.curdled > 0.5 and (speck.body.at - bead.body.at).length() < 2
    )
  }
}

// What's really above the pot, by weight of protein and of fat.
fn lifted_out(pot: Pot) -> (Int, Int) {
  var fat_out = 0
  for index, bead in pot.beads {
    if making.is_in_sieve(bead.body) { fat_out += fat.weights[index] }
  }

  (pot.specks.count(speck => making.is_in_sieve(speck.body)) * 2, fat_out)
}

test "the sieve lifts out just what the ledgers count as curd, and then the yield is final" {
  set_time_limit(3m)
  var pot = just_set()
  run_for(edit pot, 8)
  if each(true, false) { dice(edit pot) }
  pot.lift()
  while not pot.sieve.has_drained() { pot.step() }
  weighed = (pot.protein.in_curd, pot.fat.in_curd)
  expect weighed.0 > 2500 and 500 < weighed.1 < 3000

  pot.cut(vec2(30, -40), vec2(30, 40))
  stir_for(edit pot, 6)
  expect (pot.protein.in_curd, pot.fat.in_curd) == weighed
  expect lifted_out(pot) == weighed
}

test "the loose protein of a half-curdled pot stays behind when the curd is lifted" {
  set_time_limit(3m)
  var pot = Pot(2)
  for at in making.places_across(12)[..3] { pot.drip(at) }
  stir_for(edit pot, 4)
  run_for(edit pot, 28)
  pot.lift()
  run_for(edit pot, 12)
  expect pot.protein.in_curd > 1000 and pot.protein.in_whey > 1000
  expect lifted_out(pot) == (pot.protein.in_curd, pot.fat.in_curd)
}

// Few drops leave much loose protein, a long wait traps much fat, and a cut sets some of it free.
test "whatever the pot holds, each speck and bead ends up in the sieve just if it's counted there" {
  set_time_limit(5m)
  seed = each(1..=8)
  var pot = Pot(seed), rng = random.new(seed)
  for _ in 0..seed + 1 { pot.drip(vec2(F32(rng.between(0, 66)), -6)) }
  stir_for(edit pot, rng.between(2, 8))
  run_for(edit pot, rng.between(10, 30))
  if rng.below(2) == 0 { dice(edit pot) }
  run_for(edit pot, rng.between(0, 5))
  pot.lift()
  while not pot.sieve.has_drained() { pot.step() }
  making.expect_just_the_curd_in_sieve(pot)
}

test "plain milk runs straight through the sieve" {
  var pot = Pot(1)
  pot.lift()
  run_for(edit pot, 12)
  expect pot.sieve.has_drained() and lifted_out(pot) == (0, 0)
}

// The same pot, as if it had been at this heat all along.
fn heated(take pot: Pot, degrees: Degrees) -> Pot {
  pot.heat = Heat()
  pot.heat.turn_dial(degrees)
  while pot.heat.trend() != :holding { pot.heat.step() }
  pot
}

fn tightness_of(pot: Pot) -> List<F32> { pot.specks.map(speck => speck.tightness) }

test "cut curd tightens faster at its faces and farther in, the more so the hotter it is above 32" {
  set_time_limit(3m)
  var cut = making.firm(1), faces = List<F32>(), depths = List<F32>()
  making.cut_three_times(edit cut)
  for degrees in [26, 32, 33, 40, 50, 60] {
    var pot = heated(cut, degrees)
    run_for(edit pot, 5)
    faces.push(pot.specks.filter(speck => speck.is_on_cut()).sum(speck => speck.tightness))

    // At 32, no speck ever gets tighter than it's exposed.
    run_for(edit pot, 15)
    depths.push(pot.specks.sum(speck => max(speck.tightness - speck.exposure, 0)))
  }

  expect faces[0] == faces[1] and [2, 3, 4, 5].all(k => faces[k] > faces[k - 1])
  expect depths[..2] == [0, 0] and 0 < depths[3] < depths[4] < depths[5]
}

test "the grip grows up to 40, and above that it falls, faster the hotter" {
  set_time_limit(3m)
  var young = just_set(), gains = List<F32>()
  run_for(edit young, 15)
  for degrees in [32, 40, 41, 50, 60] {
    var pot = heated(young, degrees)
    run_for(edit pot, 3)
    gains.push(pot.grip() - young.grip())
  }

  expect gains[0] > 0.1 and (gains[1] - gains[0]).abs() < 0.01
  expect 0 > gains[2] > gains[3] > gains[4]
}

test "cooked curd drains just as it would at 32, and doesn't swell again" {
  set_time_limit(3m)
  var hot = making.firm(1)
  making.cut_three_times(edit hot)
  bring_to(edit hot, each(48, 60))
  cooked = tightness_of(hot)
  var mild = heated(hot, 32)
  hot.lift()
  mild.lift()
  run_for(edit hot, 12)
  run_for(edit mild, 12)
  is_the_same = tightness_of(hot) == tightness_of(mild) and hot.fat == mild.fat
  expect is_the_same and lifted_out(hot) == (hot.protein.in_curd, hot.fat.in_curd)
  for index, speck in hot.specks { expect speck.tightness >= cooked[index] }
}
