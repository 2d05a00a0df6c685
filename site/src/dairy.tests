import shading { vec2 }

fn run_for(edit dairy: Dairy, ticks: Int) {
  for _ in 0..ticks { dairy.step() }
}

test "a tap gives one drop, and holding gives more until the dropper is empty" {
  var dairy = Dairy(1)
  dairy.perform(:press(vec2(30, 10)))
  dairy.perform(:release)
  run_for(edit dairy, 60)
  expect (dairy.pot.rennet.drops_left, dairy.pot.rennet.motes.size) == (11, 36)

  dairy.perform(:press(vec2(-50, 10)))
  run_for(edit dairy, 400)
  expect (dairy.pot.rennet.drops_left, dairy.pot.rennet.motes.size) == (0, 12 * 36)
}

test "the spoon only stirs while it's pressed" {
  is_pressed = each(false, true)
  var dairy = Dairy(1)
  dairy.perform(:pick_up(:spoon))
  if is_pressed { dairy.perform(:press(vec2(20, 16))) }
  for k in 0..20 {
    dairy.perform(:move_to(vec2(20 + F32(k) / 2, 16)))
    dairy.step()
  }

  expect (dairy.pot.flow.velocity_at(vec2(29, 16)).x > 5) == is_pressed
}

test "a slow knife parts the web, and one that isn't pressed leaves it whole" {
  var dairy = Dairy(1)
  for k in 0..12 { dairy.perform(:press(vec2(3 + F32(k) * 5.5, 0))) }
  dairy.perform(:pick_up(:knife))
  run_for(edit dairy, 1500)
  for is_pressed in [false, true] {
    expect dairy.pot.web.is_set()
    if is_pressed { dairy.perform(:press(vec2(30, -3))) }
    for k in 0..190 {
      dairy.perform(:move_to(vec2(30, F32(k) / 5 - 3)))
      dairy.step()
    }
  }

  run_for(edit dairy, 120)
  expect not dairy.pot.web.is_set()
}

test "a batch is recorded once, when it has drained, and fresh milk starts another" {
  set_time_limit(2m)
  var dairy = Dairy(1)
  dairy.perform(:pour)
  dairy.perform(:press(vec2(30, 10)))
  dairy.perform(:pick_up(:knife))
  dairy.perform(:lift)
  run_for(edit dairy, 600)
  expect dairy.made.is_empty()

  dairy.perform(:lift)
  run_for(edit dairy, 200)
  expect dairy.made.size == 1 and dairy.on_shelf().is_empty()

  dairy.perform(:pour)
  expect dairy.on_shelf().size == 1 and dairy.hand.tool == :dropper
  expect dairy.pot.rennet.drops_left == 12 and not dairy.pot.sieve.is_in_use()
}
