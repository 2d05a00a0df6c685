import ./making

fn after(edit heat: Heat, seconds: Int) -> Degrees {
  for _ in 0..seconds * 60 { heat.step() }
  heat.degrees()
}

test "the pot warms a degree a second, cools half as fast, and stops at the dial" {
  var heat = Heat()
  expect (heat.dial, after(edit heat, 5), heat.trend()) == (32, 32, :holding)

  heat.turn_dial(50)
  expect (after(edit heat, 10), heat.trend()) == (42, :warming)
  expect (after(edit heat, 8), heat.trend()) == (50, :holding)
  expect after(edit heat, 30) == 50

  heat.turn_dial(20)
  expect (after(edit heat, 10), heat.trend()) == (45, :cooling)
  expect (after(edit heat, 50), heat.trend()) == (20, :holding)
  expect (after(edit heat, 30), heat.hottest) == (20, 50)
}

test "the figure is rounded down, and a warming pot doesn't overshoot by an odd step" {
  var heat = Heat()
  heat.turn_dial(20)
  heat.step()
  expect (heat.degrees(), heat.hottest) == (31, 32)

  heat.turn_dial(32)
  heat.step()
  expect heat == Heat()
}

test "in cool milk specks blush but don't join, until it's warmed to 25" {
  set_time_limit(3m)
  var pot = making.stirred(each(1, 2), degrees: 20)
  making.run_for(edit pot, 60)
  expect pot.specks.count(speck => speck.stickiness > 0.5) > 1500
  expect pot.web.bonds.is_empty() and pot.protein.in_curd == 0

  pot.turn_dial(32)
  for _ in 0..299 { pot.step() }
  expect pot.heat.degrees() == 24 and pot.web.bonds.is_empty()

  for _ in 0..6 { pot.step() }
  expect not pot.web.bonds.is_empty()

  making.run_for(edit pot, 34)
  expect pot.web.is_set()
}

test "a set pot that's chilled keeps its bonds, and gains none" {
  set_time_limit(3m)
  var pot = making.just_set()
  making.bring_to(edit pot, 24)
  chilled = copy pot.web.bonds
  making.run_for(edit pot, 10)
  expect pot.web.bonds == chilled and pot.web.is_set()
}

// From the first drop, over eight seeds.
fn ticks_to_set(degrees: Degrees) -> Int {
  var total = 0
  for seed in 1..=8 {
    var pot = making.stirred(seed, degrees: degrees)
    dripped_at = pot.rennet.dripped_at else panic("it had no rennet")
    while not pot.web.is_set() and pot.tick < 6000 { pot.step() }
    expect pot.web.is_set()
    total += pot.tick - dripped_at
  }

  total
}

test "milk takes at least a fifth longer to set at 26 than at 32, and a tenth less at 40" {
  set_time_limit(10m)
  at_32 = ticks_to_set(32)
  expect ticks_to_set(26) * 10 >= at_32 * 12
  expect ticks_to_set(40) * 10 <= at_32 * 9
}
