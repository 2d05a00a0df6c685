test "a body falls through the air, and the milk stops it" {
  var body = Body.resting(vec2(30, -5))
  flow = Flow()
  for _ in 0..300 { body.drift(flow, Vec2.zero()) }
  expect 0 < body.at.y < 3 and (body.at - body.was).length() < 0.001
}

expect overlap(vec2(1, 0), vec2(0, 0), 3) == vec2(2, 0)
expect overlap(vec2(4, 0), vec2(0, 0), 3) == vec2(0, 0)
