import ./making { bring_to, run_for, stir_for }
import ./pot { Pot }

fn drip_six(edit pot: Pot) {
  for k in 0..6 { pot.drip(vec2(5.5 + F32(k) * 11, -6)) }
}

fn stir_in_six_drops(edit pot: Pot) {
  drip_six(edit pot)
  stir_for(edit pot, 6)
}

fn stickiness_of(pot: Pot) -> List<F32> { pot.specks.map(speck => speck.stickiness) }

test "drops that land at 50 never work, though later ones do" {
  set_time_limit(3m)
  var pot = Pot(1)
  bring_to(edit pot, 50)
  stir_in_six_drops(edit pot)
  pot.turn_dial(32)
  run_for(edit pot, 60)
  expect pot.heat.degrees() == 32 and pot.specks.all(speck => speck.stickiness == 0)
  expect (pot.rennet.motes.size, pot.rennet.dead_motes.size) == (0, 6 * 36)

  stir_in_six_drops(edit pot)
  run_for(edit pot, 30)
  expect pot.web.is_set()
}

test "drops that land at 49 work" {
  set_time_limit(3m)
  var pot = Pot(1)
  bring_to(edit pot, 49)
  stir_in_six_drops(edit pot)
  run_for(edit pot, 30)
  expect pot.web.is_set() and pot.rennet.dead_motes.is_empty()
}

test "scalded specks keep their stickiness and go on joining, but only a new drop adds to it" {
  set_time_limit(3m)
  var pot = Pot(1)
  bring_to(edit pot, 47)
  drip_six(edit pot)
  bring_to(edit pot, 50)
  (scalded, bonds) = (stickiness_of(pot), pot.web.bonds.size)
  expect scalded.count(stickiness => 0 < stickiness < 1) > 200

  bring_to(edit pot, 45)
  expect stickiness_of(pot) == scalded and pot.web.bonds.size > bonds + 50

  pot.drip(vec2(5, -6))
  run_for(edit pot, 2)
  var stickier = List<Speck>()
  for index, speck in pot.specks {
    if speck.stickiness > scalded[index] { stickier.push(speck) }
  }

  expect stickier.size > 20 and stickier.all(speck => speck.body.at.x < 25)
}

// A drop takes half a second to fall, and a third of a second more to break up.
test "a drop lives or dies by the heat of the milk that it lands in, and dies whole" {
  set_time_limit(2m)
  var pot = Pot(1)
  bring_to(edit pot, 50)
  pot.drip(vec2(33, -6))
  has_landed = each(false, true)
  while pot.rennet.drops[0].at.y < if has_landed { 0 } else { -1 } { pot.step() }
  pot.turn_dial(32)
  run_for(edit pot, 1)
  expect (pot.rennet.motes.size, pot.rennet.dead_motes.size)
    == if has_landed { (0, 36) } else { (36, 0) }
  expect pot.specks.any(speck => speck.stickiness > 0) == not has_landed
}
