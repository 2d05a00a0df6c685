fn run_for(edit pot: Pot, seconds: Int) {
  for _ in 0..seconds * time.ticks_per_second { pot.step() }
}

test "milk that's left alone drifts, and stays milk" {
  var pot = Pot(1)
  start = pot.specks[0].body.at
  run_for(edit pot, 10)
  expect (pot.specks[0].body.at - start).length() > 1
  expect pot.specks.all(speck => vessel.distance(speck.body.at) < 0 and speck.body.at.y > -1)
  expect (pot.protein.in_whey, pot.fat.in_whey) == (3300, 3600)
}
