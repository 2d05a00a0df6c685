import shading { vec2 }
import ./pot/making

// Runs the pot until it reaches a stage, and notes each stage that it goes through.
fn run_until(edit pot: Pot, goal: Stage, edit stages: List<Stage>) {
  while pot.tick < 6000 {
    stage = stage_of(pot)
    if stages.last() != stage { stages.push(stage) }
    if stage == goal { return }
    pot.step()
  }
}

test "a batch goes through every stage in order" {
  set_time_limit(3m)
  var pot = Pot(1), stages = List<Stage>()
  for k in 0..12 { pot.drip(vec2(3 + F32(k) * 5.5, -6)) }
  run_until(edit pot, :sticky, edit stages)
  making.stir_for(edit pot, 5)
  run_until(edit pot, :firm_set, edit stages)
  making.dice(edit pot)
  run_until(edit pot, :cut, edit stages)
  pot.lift()
  run_until(edit pot, :weighed, edit stages)
  expect stages == Stage.all
}
