import shading { vec2 }

fn run_for(edit pot: Pot, seconds: Int) {
  for _ in 0..seconds * time.ticks_per_second { pot.step() }
}

test "milk that's left alone drifts, and stays milk" {
  var pot = Pot(1)
  start = pot.specks[0].body.at
  run_for(edit pot, 10)
  expect (pot.specks[0].body.at - start).length() > 1
  expect pot.specks.all(speck => vessel.distance(speck.body.at) < 0 and speck.body.at.y > -1)
  expect (pot.protein.in_whey, pot.fat.in_whey) == (3300, 3600)
}

// Sweeps the spoon round the pot, once in about three seconds.
fn stir_for(edit pot: Pot, seconds: Int) {
  for tick in 0..seconds * time.ticks_per_second {
    around = shading.direction(time.seconds(tick) * 2)
    pot.stir(vec2(33, 15) + around * vec2(22, 10), around.perpendicular() * vec2(44, 20))
    pot.step()
  }
}

test "only specks that meet the rennet turn sticky" {
  var pot = Pot(1)
  pot.drip(vec2(10, -6))
  run_for(edit pot, 2)
  expect pot.specks.count(speck => speck.stickiness > 0) > 20
  expect pot.specks.all(speck => speck.stickiness == 0 or speck.body.at.x < 25)
}

test "stirring brings the rennet to more specks" {
  var still = Pot(1)
  still.drip(vec2(33, -6))
  var stirred = copy still
  run_for(edit still, 5)
  stir_for(edit stirred, 5)
  expect stirred.specks.count(speck => speck.has_met_rennet) * 2
    > still.specks.count(speck => speck.has_met_rennet) * 3
}
