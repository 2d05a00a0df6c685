const middle = vec2(33, 16)

fn pushed_right() -> Flow {
  var flow = Flow()
  for _ in 0..20 {
    flow.push(middle, vec2(20, 0))
    flow.step(0, 0)
  }

  flow
}

expect place_of(columns * rows - 1) == vec2(vessel.width, vessel.depth)

test "milk follows a push, and comes back round above and below it" {
  flow = pushed_right()
  expect 8 < flow.velocity_at(middle).x < 20
  expect flow.velocity_at(vec2(33, 7)).x < 0 and flow.velocity_at(vec2(33, 25)).x < 0
}

test "no milk flows through a wall, the floor or the surface" {
  flow = pushed_right()
  expect flow.velocity_at(vec2(0, 10)).x == 0 and flow.velocity_at(vec2(vessel.width, 10)).x == 0
  expect flow.velocity_at(vec2(25, 0)).y == 0 and flow.velocity_at(vec2(25, vessel.depth)).y == 0
}

test "a current dies sooner in curd than in milk" {
  var thin = pushed_right(), thick = pushed_right()
  for _ in 0..60 {
    thin.step(0, 0)
    thick.step(0, 1)
  }

  expect thick.velocities.sum(v => v.length()) * 3 < thin.velocities.sum(v => v.length())
}
