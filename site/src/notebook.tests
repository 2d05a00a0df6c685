import random
import shading { vec2 }
import ./dairy { Dairy }
import ./pot/time
import ./visiting { Visit }

// The heading, and the advice under it.
fn reading(visit: Visit) -> (Text, Text) { (visit.heading(), advice(Report(visit.dairy.pot))) }

const partly_cut: (Text, Text) = (
  "Set, and partly cut",
  "It's weeping already, and won't grow much firmer. Draw the knife right through.",
)

test "a nicked pot is partly cut, however long it's left, until it's cut right through" {
  set_time_limit(5m)
  var visit = Visit(1)
  visit.stir(6)
  visit.wait_for("Set, but soft")
  visit.cut(vec2(5, -6), vec2(60, -5))
  expect visit.heading() == "Set, but soft"

  visit.cut(vec2(33, -5), vec2(33, 3))
  expect reading(visit) == partly_cut

  visit.rest(120)
  expect reading(visit) == partly_cut

  visit.cut(vec2(33, -5), vec2(33, 35))
  expect visit.heading() == "Cut and weeping"
}

const slow_to_set = "It's slow to set. Drip in more rennet."
const let_it_rest = "Sticky specks are joining up, but no web spans the pot yet. Let it rest."

fn drip_once(edit visit: Visit) {
  visit.perform(:press(vec2(33, -6)))
  visit.perform(:release)
}

test "forty seconds after a single drop, she's told to add more" {
  set_time_limit(3m)
  var visit = Visit { dairy: Dairy(1) }
  drip_once(edit visit)
  visit.rest(39)
  expect reading(visit) == ("Knitting", let_it_rest)

  visit.rest(2)
  expect reading(visit) == ("Knitting", slow_to_set)

  drip_once(edit visit)
  expect reading(visit) == ("Knitting", let_it_rest)
}

test "fresh milk that's left for a minute isn't slow to set, whatever the last batch had" {
  set_time_limit(3m)
  var visit = Visit { dairy: Dairy(1) }
  drip_once(edit visit)
  visit.perform(:pour)
  visit.rest(60)
  expect reading(visit)
    == (
      "Warm milk",
      "Specks of protein drift among beads of fat. Press over the pot to drip in rennet.",
    )
}

// She squeezes the dropper in one corner, for a tap or for long enough to spend more drops, and
// then waits. With twelve she has none left to add, and with seven the pot may set meanwhile.
test "at every tick, she's told to add rennet just if the pot has stalled and she has some" {
  set_time_limit(5m)
  (seed, drops) = each((1, 1), (2, 2), (3, 4), (4, 7), (5, 11), (6, 12))
  var dairy = Dairy(seed), rng = random.new(seed)
  var drops_left = 12, dripped_at: Int? = none
  (pressed_at, tapped_at, lifted_at) = (rng.below(300), rng.between(3000, 3300), 5900)
  for tick in 0..6000 {
    if tick == pressed_at or tick == tapped_at { dairy.perform(:press(vec2(2, -6))) }
    if tick == pressed_at + drops * 24 - 12 or tick == tapped_at { dairy.perform(:release) }
    if tick == lifted_at { dairy.perform(:lift) }
    dairy.step()

    now = Report(dairy.pot)
    if now.drops_left < drops_left { (drops_left, dripped_at) = (now.drops_left, tick) }
    has_stalled = dripped_at is some(then)
      and time.seconds(dairy.pot.tick - then) >= 40
      and now.stage.title is "Turning sticky" | "Knitting"
    expect (advice(now) == slow_to_set) == (has_stalled and drops_left > 0)
  }
}
