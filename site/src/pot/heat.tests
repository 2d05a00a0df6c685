fn after(edit heat: Heat, seconds: Int) -> Degrees {
  for _ in 0..seconds * 60 { heat.step() }
  heat.degrees()
}

test "the pot warms a degree a second, cools half as fast, and stops at the dial" {
  var heat = Heat()
  expect (heat.dial, after(edit heat, 5), heat.trend()) == (32, 32, :holding)

  heat.turn_dial(50)
  expect (after(edit heat, 10), heat.trend()) == (42, :warming)
  expect (after(edit heat, 8), heat.trend()) == (50, :holding)
  expect after(edit heat, 30) == 50

  heat.turn_dial(20)
  expect (after(edit heat, 10), heat.trend()) == (45, :cooling)
  expect (after(edit heat, 50), heat.trend()) == (20, :holding)
  expect (after(edit heat, 30), heat.hottest) == (20, 50)
}

test "the figure is rounded down, and a warming pot doesn't overshoot by an odd step" {
  var heat = Heat()
  heat.turn_dial(20)
  heat.step()
  expect (heat.degrees(), heat.hottest) == (31, 32)

  heat.turn_dial(32)
  heat.step()
  expect heat == Heat()
}
