import random
import shading { vec2 }
import ./dairy { Dairy }
import ./pot/making
import ./visiting { Visit }

// Runs the pot until it reaches a stage, and notes each stage that it goes through.
fn run_until(edit pot: Pot, goal: Stage, edit stages: List<Stage>) {
  while pot.tick < 6000 {
    stage = stage_of(pot)
    if stages.last() != stage { stages.push(stage) }
    if stage == goal { return }
    pot.step()
  }
}

test "a good batch goes through every stage in order, and is never broken" {
  set_time_limit(3m)
  var pot = Pot(1), stages = List<Stage>()
  making.drip_across(edit pot)
  run_until(edit pot, :sticky, edit stages)
  making.stir_for(edit pot, 5)
  run_until(edit pot, :firm_set, edit stages)
  pot.cut(vec2(33, -5), vec2(33, 8))
  run_until(edit pot, :partly_cut, edit stages)
  making.dice(edit pot)
  run_until(edit pot, :cut, edit stages)
  pot.lift()
  run_until(edit pot, :weighed, edit stages)
  expect stages == Stage.all.filter(stage => stage is not :cool_milk | :hot_milk | :broken)
}

const up_to_firm: List<Text> = [
  "Warm milk", "Turning sticky", "Knitting", "Set, but soft", "Set and firm",
]

fn stir_until_the_chain_goes_out(edit visit: Visit) {
  for _ in 0..10 {
    if visit.dairy.pot.web.is_set() { visit.stir(2) }
  }

  expect not visit.dairy.pot.web.is_set()
}

test "a pot that's stirred too long to set is broken curd, which can be lifted or cut" {
  set_time_limit(5m)
  var visit = Visit(27)
  visit.stir(25, pace: 1)
  visit.rest(60)
  unset: List<Text> = ["Warm milk", "Turning sticky", "Knitting", "Broken curd"]
  expect visit.headings == unset

  var lifted = copy visit
  lifted.perform(:lift)
  lifted.rest(12)
  expect lifted.headings == unset + ["Lifting", "Weighed"]
  expect lifted.dairy.made.map(made => made.grams) == [2423]

  for x in [16.5, 33, 49.5] { visit.cut(vec2(F32(x), -5), vec2(F32(x), 40)) }
  visit.cut(vec2(-5, 16), vec2(70, 16))
  expect visit.headings == unset + ["Cut and weeping"]
}

test "a set pot that's stirred apart is broken curd, even if the knife has been through the air" {
  set_time_limit(5m)
  var visit = visiting.stirred_until("Set and firm", 1, stir_seconds: 6)
  if each(false, true) { visit.cut(vec2(5, -6), vec2(60, -6)) }
  stir_until_the_chain_goes_out(edit visit)
  expect visit.heading() == "Broken curd"
  expect visit.headings[..5] == up_to_firm and not visit.headings[5..].has("Knitting")
}

test "a nicked pot is called set until its chain goes out, and then cut" {
  set_time_limit(5m)
  var visit = visiting.stirred_until("Set and firm", 11, stir_seconds: 6)
  visit.cut(vec2(33, -4), vec2(33, 6.6))
  visit.rest(5)
  expect visit.heading() == "Set, and partly cut"

  visit.rest(30)
  expect 0 < visit.dairy.pot.specks.count(speck => speck.is_on_cut()) < smallest_cut
  expect visit.headings == up_to_firm + ["Set, and partly cut", "Cut and weeping"]
}

test "a firm pot is no longer set once the knife has been drawn slowly right through it" {
  set_time_limit(5m)
  var visit = visiting.stirred_until("Set, but soft", 0, pace: 2)
  visit.rest(20)
  expect visit.heading() == "Set and firm"

  visit.cut(vec2(30, -4), vec2(30, 36), ticks: 240)
  visit.rest(1)
  expect visit.heading() == "Cut and weeping"
}

test "a young web doesn't heal behind a slow knife" {
  set_time_limit(5m)
  (seed, pace, x, seconds) = each((11, 3, 33, 10), (3, 1, 15, 5))
  var visit = visiting.stirred_until("Set, but soft", seed, stir_seconds: 6, pace: F32(pace))
  visit.rest(2)
  visit.cut(vec2(F32(x), -5), vec2(F32(x), 35), ticks: seconds * 60)
  expect visit.heading() == "Cut and weeping"

  visit.rest(5)
  expect visit.heading() == "Cut and weeping"
}

test "wherever and however slowly a set pot is cut right through, it stays cut" {
  set_time_limit(10m)
  (seed, seconds_set) = each((0, 2), (2, 2), (8, 2), (5, 20))
  var uncut = visiting.stirred_until("Set, but soft", seed, stir_seconds: 6)
  uncut.rest(seconds_set)
  for x in [15, 24, 33, 42, 51] {
    for ticks in [42, 300, 600] {
      var visit = copy uncut
      visit.cut(vec2(F32(x), -5), vec2(F32(x), 35), ticks: ticks)
      visit.headings = [visit.heading()]
      visit.rest(5)
      expect visit.headings == ["Cut and weeping"]
    }
  }
}

test "a pot that's cut right through stays cut, whether it's chilled, warm or scalding" {
  set_time_limit(10m)
  (seed, dosed_at, dial) = each((1, 26, 20), (2, 40, 40), (3, 49, 49), (4, 45, 60))
  var uncut = Visit { dairy: Dairy(seed) }
  uncut.bring_to(dosed_at)
  uncut.drip_across()
  uncut.stir(6)
  uncut.wait_for("Set, but soft")
  uncut.perform(:turn_dial(dial))
  uncut.rest(2)
  for (x, ticks) in [(15, 42), (33, 300), (51, 600)] {
    var visit = copy uncut
    visit.cut(vec2(F32(x), -5), vec2(F32(x), 35), ticks: ticks)
    visit.headings = [visit.heading()]
    visit.rest(5)
    expect visit.headings == ["Cut and weeping"]
  }
}

test "broken curd is called set if a web spans the pot after all" {
  set_time_limit(5m)
  var visit = visiting.stirred_until("Set and firm", 55, stir_seconds: 25)
  expect visit.headings[3..] == ["Set, but soft", "Broken curd", "Set, but soft", "Set and firm"]
}

test "fresh milk and the cheesemaker's batch remember nothing of the last one" {
  set_time_limit(5m)
  var visit = visiting.stirred_until("Set and firm", 1, stir_seconds: 6)
  stir_until_the_chain_goes_out(edit visit)
  var watched = copy visit
  visit.perform(:pour)
  visit.drip_across()
  visit.stir(5)
  visit.wait_for("Set and firm")
  expect visit.headings == up_to_firm

  watched.perform(:watch)
  watched.wait_for("Set and firm")
  expect watched.headings == up_to_firm
}

// Her first stir may be too short or too long, and most of her strokes are only nicks.
test "however a pot is handled, the notebook says what has become of it" {
  set_time_limit(5m)
  seed = each(1..=6)
  var visit = Visit(seed), rng = random.new(seed)
  visit.stir(rng.between(2, 16), pace: F32(rng.between(1, 4)))
  while visit.dairy.pot.tick < 3000 {
    from = vec2(F32(rng.between(0, 66)), F32(rng.between(-8, 30)))
    match rng.below(4) {
      0 => visit.cut(from, from + vec2(F32(rng.between(-3, 3)), F32(rng.between(0, 6))))
      1 => visit.stir(rng.between(1, 8), pace: F32(rng.between(1, 4)))
      else => visit.rest(rng.between(1, 6))
    }
  }

  expect visit.dairy.pot.is_past_knitting()
}
