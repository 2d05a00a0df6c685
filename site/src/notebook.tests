import random
import shading { Vec2, vec2 }
import ./dairy { Dairy }
import ./handling { drip_once }
import ./pot/heat { Degrees }
import ./pot/time
import ./visiting { Visit }

// The heading, and the advice under it.
fn reading(visit: Visit) -> (Text, Text) { (visit.heading(), paragraph(Report(visit.dairy.pot))) }

const cut_on: (Text, Text) =
  ("Set, and partly cut", "It's weeping already. Draw the knife right through.")

const wait_a_little: (Text, Text) = (
  "Set, and partly cut",
  "It's weeping already, but may still grow firmer. Wait a little before you cut on.",
)

test "a nicked pot is partly cut, however long it's left, until it's cut right through" {
  set_time_limit(5m)
  var visit = visiting.stirred_until("Set, but soft", 1, stir_seconds: 6)
  visit.cut(vec2(5, -6), vec2(60, -5))
  expect visit.heading() == "Set, but soft"

  visit.cut(vec2(33, -5), vec2(33, 3))
  expect reading(visit) == wait_a_little

  visit.rest(120)
  expect reading(visit) == cut_on

  visit.cut(vec2(33, -5), vec2(33, 35))
  expect visit.heading() == "Cut and weeping"
}

// Holds the knife in at this place for one tick, and checks that it has cut something.
fn nick(edit visit: Visit, to: Vec2 = vec2(33, 3)) {
  faces = visit.dairy.pot.specks.count(speck => speck.is_on_cut())
  handling.plunge_knife(edit visit.dairy, to)
  visit.step()
  visit.perform(:release)
  expect visit.dairy.pot.specks.count(speck => speck.is_on_cut()) > faces
}

// Each is nicked again after ten seconds. The young ones run out of time, and the last grows firm.
test "at every tick, a nicked pot is told to wait just until it's firm or thirty seconds are up" {
  set_time_limit(5m)
  (seed, seconds_set, ends_firm) = each((1, 2, false), (2, 2, false), (3, 2, false), (4, 15, true))
  var visit = visiting.stirred_until("Set, but soft", seed)
  visit.rest(seconds_set)
  nicked_at = visit.dairy.pot.tick
  nick(edit visit)
  var ticks_told_to_wait = 1
  while visit.dairy.pot.tick < nicked_at + 1900 {
    if visit.dairy.pot.tick == nicked_at + 600 {
      nick(edit visit, to: vec2(35, 9))
    } else {
      visit.step()
    }

    is_young = Report(visit.dairy.pot).grip < 80 and visit.dairy.pot.tick - nicked_at < 1800
    expect reading(visit) == if is_young { wait_a_little } else { cut_on }
    if is_young { ticks_told_to_wait += 1 }
  }

  expect if ends_firm { 60 < ticks_told_to_wait < 1500 } else { ticks_told_to_wait == 1799 }
}

test "a pot that's nicked when it's firm is told to cut on at once" {
  set_time_limit(5m)
  var visit = visiting.stirred_until("Set and firm", each(1, 2, 3))
  visit.wait_for_grip(95)
  nick(edit visit)
  expect reading(visit) == cut_on
}

// A new pot's ticks begin again at 0, so the last pot's nick would seem to be still to come.
test "fresh milk has its own thirty seconds" {
  set_time_limit(5m)
  var visit = visiting.stirred_until("Set and firm", 1)
  nick(edit visit)
  visit.perform(:pour)
  visit.drip_across()
  visit.stir(5)
  visit.wait_for("Set, but soft")
  nick(edit visit)
  visit.rest(29)
  expect reading(visit) == wait_a_little

  visit.rest(1)
  expect reading(visit) == cut_on and Report(visit.dairy.pot).grip < 80
}

test "a young pot that's nicked makes a better cheese for waiting as it's told" {
  set_time_limit(5m)
  var hasty = visiting.stirred_until("Set, but soft", each(1, 2))
  hasty.rest(2)
  nick(edit hasty)
  var patient = copy hasty
  while reading(patient) == wait_a_little { patient.step() }
  expect (finish(hasty).kind.title, finish(patient).kind.title) == ("Lean tomme", "Gouda")
}

fn finish(take visit: Visit) -> Cheese {
  visit.cut_three_times()
  visit.rest(20)
  visit.perform(:lift)
  visit.wait_for("Weighed")
  visit.dairy.made[0]
}

const slow_to_set = "It's slow to set. Drip in more rennet."
const let_it_rest = "Sticky specks are joining up, but no web spans the pot yet. Let it rest."

test "forty seconds after a single drop, she's told to add more" {
  set_time_limit(3m)
  var visit = Visit { dairy: Dairy(1) }
  drip_once(edit visit.dairy)
  visit.rest(39)
  expect reading(visit) == ("Knitting", let_it_rest)

  visit.rest(2)
  expect reading(visit) == ("Knitting", slow_to_set)

  drip_once(edit visit.dairy)
  expect reading(visit) == ("Knitting", let_it_rest)
}

test "fresh milk that's left for a minute isn't slow to set, whatever the last batch had" {
  set_time_limit(3m)
  var visit = Visit { dairy: Dairy(1) }
  drip_once(edit visit.dairy)
  visit.perform(:pour)
  visit.rest(60)
  expect reading(visit)
    == (
      "Warm milk",
      "Specks of protein drift among beads of fat. Press over the pot to drip in rennet.",
    )
}

// She squeezes the dropper in one corner, for a tap or for long enough to spend more drops, and
// then waits. With twelve she has none left to add, and with seven the pot may set meanwhile.
test "at every tick, she's told to add rennet just if the pot has stalled and she has some" {
  set_time_limit(5m)
  (seed, drops) = each((1, 1), (2, 2), (3, 4), (4, 7), (5, 11), (6, 12))
  var dairy = Dairy(seed), rng = random.new(seed)
  var drops_left = 12, dripped_at: Int? = none
  (pressed_at, tapped_at, lifted_at) = (rng.below(300), rng.between(3000, 3300), 5900)
  for tick in 0..6000 {
    if tick == pressed_at or tick == tapped_at { dairy.perform(:press(vec2(2, -6))) }
    if tick == pressed_at + drops * 24 - 12 or tick == tapped_at { dairy.perform(:release) }
    if tick == lifted_at { dairy.perform(:lift) }
    dairy.step()

    now = Report(dairy.pot)
    if now.drops_left < drops_left { (drops_left, dripped_at) = (now.drops_left, tick) }
    has_stalled = dripped_at is some(then)
      and time.seconds(dairy.pot.tick - then) >= 40
      and now.stage.title is "Turning sticky" | "Knitting"
    expect (paragraph(now) == slow_to_set) == (has_stalled and drops_left > 0)
  }
}

const too_hot = "It's hot enough to kill rennet. Turn down the heat."
const too_cool = "It's too cool to knit. Turn up the heat."
const drip_more = "The heat killed the rennet. Drip in more."
const may_never_set = "The heat killed the rennet, so it may never set."
const loosening = "The heat is loosening the fat. Turn it down."

const overcooking =
  "The heat dries the pieces, but it's loosening their fat. Lift them soon, or turn it down to 40."

const cook_gently = "The pieces tighten and squeeze out whey. Cook them gently to get more out, and lift them when they're dry enough."

fn milk_at(degrees: Degrees) -> Visit {
  var visit = Visit { dairy: Dairy(1) }
  visit.bring_to(degrees)
  visit
}

test "plain milk is cool below 25, and hot from 50" {
  set_time_limit(3m)
  expect reading(milk_at(24)) == ("Cool milk", too_cool)
  expect reading(milk_at(25)) == reading(milk_at(32))
    and reading(milk_at(49)) == reading(milk_at(32))
  expect reading(milk_at(50)) == ("Hot milk", too_hot)
}

test "a dosed pot is too cool to knit at 20, and sets once it's warmed" {
  set_time_limit(5m)
  var visit = milk_at(20)
  visit.drip_across()
  visit.stir(6)
  visit.rest(60)
  expect reading(visit) == ("Turning sticky", too_cool)

  visit.perform(:turn_dial(32))
  visit.rest(4)
  expect reading(visit) == ("Turning sticky", too_cool) and visit.dairy.pot.web.bonds.is_empty()

  visit.rest(36)
  expect visit.heading().starts_with("Set")
}

test "milk whose six drops were killed is still milk, and the other six set it" {
  set_time_limit(5m)
  var visit = milk_at(50)
  visit.drip_across(drops: 6)
  visit.stir(6)
  expect reading(visit) == ("Hot milk", too_hot)

  visit.bring_to(32)
  visit.rest(60)
  expect reading(visit) == ("Warm milk", drip_more)

  // The new drops count from the moment that they leave the dropper.
  visit.drip_across(drops: 6)
  expect reading(visit) == reading(milk_at(32))
  visit.stir(6)
  expect reading(visit).1.starts_with("Specks blush") or reading(visit).1 == let_it_rest
  visit.wait_for("Set, but soft")
}

test "milk whose twelve drops were killed may never set, and yields nothing" {
  set_time_limit(5m)
  var visit = milk_at(50)
  visit.drip_across()
  visit.stir(6)
  visit.bring_to(32)
  expect reading(visit) == ("Warm milk", may_never_set)

  visit.perform(:lift)
  visit.rest(12)
  expect visit.dairy.made.map(made => (made.kind.title, made.grams)) == [("Crumbs", 0)]
}

test "a warning of the heat comes before a slow set, and a pot that's too cool before dead rennet" {
  set_time_limit(5m)
  var visit = Visit { dairy: Dairy(1) }
  drip_once(edit visit.dairy)
  visit.rest(41)
  expect reading(visit) == ("Knitting", slow_to_set)

  for (degrees, wanted) in [(50, too_hot), (49, drip_more), (25, drip_more), (24, too_cool)] {
    visit.bring_to(degrees)
    expect reading(visit) == ("Knitting", wanted)
  }
}

test "above 40 a set pot is told to turn the heat down, and so is one that's then nicked or cut" {
  set_time_limit(5m)
  var visit = visiting.stirred_until("Set and firm", 1, stir_seconds: 6)
  visit.bring_to(40)
  expect reading(visit).1.starts_with("The web has a good grip")

  visit.bring_to(41)
  expect reading(visit) == ("Set and firm", loosening)

  visit.bring_to(60)
  visit.rest(10)
  expect reading(visit) == ("Set, but soft", loosening)

  visit.cut(vec2(33, -5), vec2(33, 3))
  expect reading(visit) == ("Set, and partly cut", loosening)

  visit.cut(vec2(33, -5), vec2(33, 35))
  expect reading(visit) == ("Cut and weeping", overcooking)
}

// Lets the pot come to this figure, and reads the notebook at the first tick that it shows it.
fn reading_at(edit visit: Visit, degrees: Degrees) -> (Text, Text) {
  while visit.dairy.pot.heat.degrees() != degrees { visit.step() }
  reading(visit)
}

test "from 41, a nicked young pot is warned of the heat instead of being told to wait" {
  set_time_limit(5m)
  var visit = visiting.stirred_until("Set, but soft", each(1, 2, 3))
  visit.rest(2)
  nick(edit visit)
  visit.perform(:turn_dial(45))
  expect reading_at(edit visit, 40) == wait_a_little
  expect reading_at(edit visit, 41) == ("Set, and partly cut", loosening)
}

test "from 41, broken curd is warned of the heat" {
  set_time_limit(5m)
  var visit = Visit(27)
  visit.stir(25, pace: 1)
  visit.perform(:turn_dial(45))
  (heading, words) = reading_at(edit visit, 40)
  expect heading == "Broken curd" and words.starts_with("The web is in pieces")
  expect reading_at(edit visit, 41) == ("Broken curd", loosening)
}

test "from 41, cut curd is warned of the heat, until it's back at 40 or it's lifted" {
  set_time_limit(5m)
  var visit = visiting.stirred_until("Set and firm", each(1, 2))
  visit.cut_three_times()
  visit.perform(:turn_dial(60))
  expect reading_at(edit visit, 40) == ("Cut and weeping", cook_gently)
  expect reading_at(edit visit, 41) == ("Cut and weeping", overcooking)
  expect reading_at(edit visit, 50) == ("Cut and weeping", overcooking)

  var lifted = copy visit
  lifted.perform(:lift)
  expect reading(lifted)
    == ("Lifting", "The sieve holds the curd. Loose specks and free fat stay in the pot.")

  visit.perform(:turn_dial(40))
  expect reading_at(edit visit, 41) == ("Cut and weeping", overcooking)
  expect reading_at(edit visit, 40) == ("Cut and weeping", cook_gently)
}
