// Helpers for tests that make a batch.
import shading { Vec2, vec2 }
import ./body { Body }
import ./heat { Degrees }
import ./pot { Pot }
import ./time

pub fn run_for(edit pot: Pot, seconds: Int) {
  for _ in 0..seconds * time.ticks_per_second { pot.step() }
}

// Where to hold the dropper, to spread this many drops evenly across the pot.
pub fn places_across(drops: Int) -> List<Vec2> {
  List.filled_by(drops, k => vec2(3 + F32(k) * 66 / F32(drops), -6))
}

pub fn drip_across(edit pot: Pot) {
  for at in places_across(12) { pot.drip(at) }
}

// Sweeps the spoon round the pot, once in about three seconds.
pub fn stir_for(edit pot: Pot, seconds: Int) {
  for tick in 0..seconds * time.ticks_per_second {
    around = shading.direction(time.seconds(tick) * 2)
    pot.stir(vec2(33, 15) + around * vec2(22, 10), around.perpendicular() * vec2(44, 20))
    pot.step()
  }
}

// Turns the dial, and waits until the pot has come to it.
pub fn bring_to(edit pot: Pot, degrees: Degrees) {
  pot.turn_dial(degrees)
  while pot.heat.trend() != :holding { pot.step() }
}

// A pot that has just had all its rennet stirred in.
pub fn stirred(seed: Int, degrees: Degrees = 32) -> Pot {
  var pot = Pot(seed)
  bring_to(edit pot, degrees)
  drip_across(edit pot)
  stir_for(edit pot, 6)
  pot
}

// The same, at the moment that it's declared set.
pub fn just_set(seed: Int = 1) -> Pot {
  var pot = stirred(seed)
  while not pot.web.is_set() and pot.tick < 3600 { pot.step() }
  pot
}

// The same, twenty-five seconds later.
pub fn firm(seed: Int) -> Pot {
  var pot = just_set(seed)
  run_for(edit pot, 25)
  pot
}

pub fn cut_three_times(edit pot: Pot) {
  for k in 1..4 { pot.cut(vec2(F32(k) * 16.5, -5), vec2(F32(k) * 16.5, 40)) }
}

// Cuts the curd into eight blocks.
pub fn dice(edit pot: Pot) {
  cut_three_times(edit pot)
  pot.cut(vec2(-5, 16), vec2(70, 16))
}

// A raised sieve hangs with its floor at -7, and the pot's rim is at -3.5. So whatever is above
// this line between them has been lifted out.
pub fn is_in_sieve(body: Body) -> Bool { body.at.y < -6.5 }

// There's some curd, and each speck and bead is in the sieve just if it's counted in that curd.
pub fn expect_just_the_curd_in_sieve(pot: Pot) {
  expect pot.protein.in_curd > 0
  for k, speck in pot.specks { expect is_in_sieve(speck.body) == pot.protein.is_in_curd(k) }
  for k, bead in pot.beads { expect is_in_sieve(bead.body) == pot.fat.is_in_curd(k) }
}
