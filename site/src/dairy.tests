import graph { UnionFind }
import random
import shading { vec2 }
import ./dragging { Drag }
import ./handling { run_ticks }
import ./pot/making
import ./pot/vessel
import ./report
import ./visiting

test "a tap gives one drop, and holding gives more until the dropper is empty" {
  var dairy = Dairy(1)
  dairy.perform(:press(vec2(30, 10)))
  dairy.perform(:release)
  run_ticks(edit dairy, 60)
  expect (dairy.pot.rennet.drops_left, dairy.pot.rennet.motes.size) == (11, 36)

  dairy.perform(:press(vec2(-50, 10)))
  run_ticks(edit dairy, 400)
  expect (dairy.pot.rennet.drops_left, dairy.pot.rennet.motes.size) == (0, 12 * 36)
}

test "the spoon only stirs while it's pressed" {
  is_pressed = each(false, true)
  var dairy = Dairy(1)
  dairy.perform(:pick_up(:spoon))
  if is_pressed { dairy.perform(:press(vec2(20, 16))) }
  for k in 0..20 {
    dairy.perform(:move_to(vec2(20 + F32(k) / 2, 16)))
    dairy.step()
  }

  expect (dairy.pot.flow.velocity_at(vec2(29, 16)).x > 5) == is_pressed
}

// The surface is at 0, and depths run down from it.
test "a spoon that's swept over the milk moves no speck, and one that's just under it does" {
  (depth, moves_specks) = each((-2, false), (2, true))
  var swept = Dairy(1), untouched = Dairy(1)
  swept.perform(:pick_up(:spoon))
  swept.perform(:press(vec2(33, F32(depth))))
  for tick in 0..180 {
    swept.perform(:move_to(vec2(33 + shading.sin(F32(tick) / 10) * 27, F32(depth))))
    swept.step()
    untouched.step()
  }

  is_as_untouched = swept.pot.specks == untouched.pot.specks
  expect is_as_untouched == not moves_specks
}

test "a slow knife parts the web, and one that isn't pressed leaves it whole" {
  set_time_limit(3m)
  var dairy = Dairy(2)
  handling.drip_across(edit dairy)
  dairy.perform(:pick_up(:knife))
  run_ticks(edit dairy, 1500)
  for is_pressed in [false, true] {
    expect dairy.pot.web.is_set()
    if is_pressed { dairy.perform(:press(vec2(30, -3))) }
    for k in 0..190 {
      dairy.perform(:move_to(vec2(30, F32(k) / 5 - 3)))
      dairy.step()
    }
  }

  run_ticks(edit dairy, 120)
  expect not dairy.pot.web.is_set()
}

// Whether bonds join the left quarter of the pot to the right.
fn is_joined(pot: Pot) -> Bool {
  var joined = UnionFind()
  for bond in pot.web.bonds { _ = joined.union(bond.a, bond.b) }
  (left, right) = (pot.specks.size, pot.specks.size + 1)
  for index, speck in pot.specks {
    if speck.body.at.x < 16.5 { _ = joined.union(index, left) }
    if speck.body.at.x > 49.5 { _ = joined.union(index, right) }
  }

  joined.find(left) == joined.find(right)
}

// The hand wavers, and stops now and then.
test "at any pace, a knife that's drawn right through leaves no strand across its cut" {
  set_time_limit(5m)
  (seed, seconds_set) = each((1, 0), (2, 5), (3, 20), (4, 20))
  var uncut = Dairy { pot: making.just_set(seed), seed }, rng = random.new(seed)
  run_ticks(edit uncut, seconds_set * 60)
  expect is_joined(uncut.pot)
  for pace in [0.15, 0.3, 0.6, 3] {
    var dairy = copy uncut, at = vec2(F32(rng.between(28, 38)), -6)
    dairy.perform(:pick_up(:knife))
    dairy.perform(:press(at))
    while at.y < 36 {
      at += vec2(F32(rng.float()) - 0.5, F32(rng.float()) * 2) * F32(pace)
      dairy.perform(:move_to(at))
      run_ticks(edit dairy, if rng.below(20) == 0 { 20 } else { 1 })
    }

    expect not is_joined(dairy.pot)
  }
}

// The pointer wanders in and out of the pot, at any speed, and with up to three moves in a tick.
test "a drag breaks the bonds that its tip crosses, and no others" {
  set_time_limit(5m)
  (seed, seconds_set) = each((1, 0), (2, 5), (3, 20))
  var dairy = Dairy { pot: making.just_set(seed), seed }, rng = random.new(seed)
  run_ticks(edit dairy, seconds_set * 60)
  var drag = Drag(dairy)
  for _ in 0..12 {
    var at = vec2(F32(rng.between(-5, 70)), F32(rng.between(-5, 38)))
    (pace, heading) = ([0.05, 0.3, 1.5, 6][rng.below(4)], F32(rng.float()) * 6.3)
    if rng.below(4) > 0 { drag.press(at) }
    for tick in 0..20 {
      for _ in 0..rng.below(4) {
        at += shading.direction(heading + F32(tick) * 0.15) * F32(pace)
        drag.move_to(at)
      }

      drag.step()
    }

    if rng.below(4) > 0 { drag.release() }
  }

  for _ in 0..60 { drag.step() }
  expect drag.by_tip > 30
}

// The pot is still knitting, or has just set. The knife begins in it or over it, and loops about.
test "specks go on joining during a long drag, but never across the cut" {
  set_time_limit(5m)
  (seed, seconds, depth) = each((1, 2, -5), (2, 3, 12), (3, 5, 25), (4, 7, -5))
  var rng = random.new(seed), pot = making.stirred(seed)
  making.run_for(edit pot, seconds)
  var drag = Drag(Dairy { pot, seed }), heading: F32 = 1.6
  var at = vec2(F32(rng.between(20, 46)), F32(depth))
  drag.press(at)
  for _ in 0..360 {
    heading += F32(rng.float()) * 0.2 - 0.085
    at += shading.direction(heading) * F32(rng.float()) * 0.4
    drag.move_to(at)
    drag.step()
  }

  expect drag.formed > 100
}

test "a knife that's held near the left wall doesn't hinder the knitting in the right half" {
  set_time_limit(3m)
  var dairy = Dairy { pot: making.stirred(1), seed: 1 }
  while report.stage_of(dairy.pot) != :knitting { dairy.step() }
  var untouched = copy dairy
  dairy.perform(:pick_up(:knife))
  dairy.perform(:press(vec2(3, 1)))
  formed = formed_on_the_right(edit dairy)
  expect formed > 100 and formed * 10 > formed_on_the_right(edit untouched) * 9
}

// Lets two seconds pass, and counts the new bonds in the right half of the pot.
fn formed_on_the_right(edit dairy: Dairy) -> Int {
  began = dairy.pot.tick
  run_ticks(edit dairy, 120)
  dairy.pot.web.bonds.count(bond => bond.born > began and dairy.pot.specks[bond.a].body.at.x > 33)
}

test "a flick through a moving web makes no cut face after its own tick" {
  set_time_limit(3m)
  seed = each(1..=4)
  var pot = making.just_set(seed)
  making.stir_for(edit pot, 1)
  var dairy = Dairy { pot, seed }
  dairy.perform(:pick_up(:knife))
  dairy.perform(:press(vec2(-2, 16)))
  for at in [vec2(68, 16), vec2(33, -2), vec2(33, 35)] { dairy.perform(:move_to(at)) }
  dairy.perform(:release)
  dairy.step()
  faces = dairy.pot.specks.count(speck => speck.is_on_cut())
  run_ticks(edit dairy, 60)
  expect faces > 60 and dairy.pot.specks.count(speck => speck.is_on_cut()) == faces
}

test "what a current carries across a stroke isn't cut, whether the knife is held or let go" {
  set_time_limit(3m)
  var pot = making.just_set()
  making.stir_for(edit pot, 1)
  var drag = Drag(Dairy { pot, seed: 1 })
  drag.press(vec2(-2, 16))
  for at in [vec2(68, 16), vec2(33, -2), vec2(33, 35)] { drag.move_to(at) }
  if each(true, false) { drag.release() }
  for _ in 0..60 { drag.step() }
  expect drag.by_tip > 30
}

test "a knife that's held still cuts what drifts over its tip, until it's let go" {
  set_time_limit(3m)
  var pot = making.just_set(), by_drift = 0
  making.stir_for(edit pot, 1)
  for k in 0..12 {
    var drag = Drag(Dairy { pot, seed: 1 })
    drag.press(vec2(5 + F32(k) * 5, 6 + F32(k % 3) * 10))
    for _ in 0..30 { drag.step() }
    drag.release()
    for _ in 0..15 { drag.step() }
    by_drift += drag.by_drift
  }

  expect by_drift > 3
}

// A drag goes on outside the canvas, and a window can be very small beside the screen.
test "a flick that ends far outside the pot cuts along its own line" {
  set_time_limit(3m)
  var drag = Drag(Dairy { pot: making.just_set(), seed: 1 })
  drag.press(vec2(2, 3))
  drag.move_to(vec2(4000, 1500))
  drag.step()
  expect drag.by_tip > 20
}

test "a batch is recorded once, when it has drained, and fresh milk starts another" {
  set_time_limit(2m)
  var dairy = Dairy(1)
  dairy.perform(:pour)
  dairy.perform(:press(vec2(30, 10)))
  dairy.perform(:pick_up(:knife))
  dairy.perform(:lift)
  run_ticks(edit dairy, 600)
  expect dairy.made.is_empty()

  dairy.perform(:lift)
  run_ticks(edit dairy, 200)
  expect dairy.made.size == 1 and dairy.on_shelf().is_empty()

  dairy.perform(:pour)
  expect dairy.on_shelf().size == 1 and dairy.hand.tool == :dropper
  expect dairy.pot.rennet.drops_left == 12 and not dairy.pot.sieve.is_in_use()
}

test "left to herself, the cheesemaker makes a different cheese with each of her first five recipes" {
  set_time_limit(5m)
  (batches, wanted) = each((0, "gouda"), (1, "lean"), (2, "alpine"), (3, "brie"), (4, "fresh"))
  var dairy = Dairy(batches)
  dairy.made = List.filled(batches, cheese.weigh(dairy.pot))
  dairy.perform(:watch)
  while dairy.on_shelf().size == batches { dairy.step() }
  expect dairy.made[batches].kind.name == wanted and dairy.made[batches].hottest == 32
  expect dairy.pot.tick == 1 and dairy.maker?.recipe == maker.Recipe.all[batches + 1]
}

test "for her sixth batch she cuts three times and cooks an Alpine, and her seventh begins at 32" {
  set_time_limit(5m)
  var dairy = Dairy(each(1, 2, 3)), cuts = 0
  dairy.made = List.filled(5, cheese.weigh(dairy.pot))
  dairy.perform(:watch)
  while dairy.on_shelf().size == 5 {
    was_cutting = dairy.hand.wake is not none
    dairy.step()
    if dairy.hand.wake is not none and not was_cutting { cuts += 1 }
  }

  expect cuts == 3 and dairy.made[5].kind == :alpine and dairy.made[5].hottest > 40
  expect dairy.maker?.recipe == maker.Recipe.patient and dairy.pot.heat == heat.Heat()
}

test "a visitor's pointer doesn't disturb her, but a press takes over" {
  var dairy = Dairy(1)
  dairy.perform(:watch)
  run_ticks(edit dairy, 120)
  dairy.perform(:move_to(vec2(50, 20)))
  expect dairy.maker is not none and dairy.hand.at.y == -7

  dairy.perform(:press(vec2(50, 20)))
  dairy.perform(:release)
  drops_left = dairy.pot.rennet.drops_left
  run_ticks(edit dairy, 120)
  expect dairy.maker is none and dairy.pot.rennet.drops_left == drops_left
}

test "she lets go of the dropper if she's stopped while she's squeezing it" {
  var dairy = Dairy(1)
  dairy.perform(:watch)
  run_ticks(edit dairy, 120)
  expect dairy.hand.is_pressed
  dairy.perform(each(Act.watch, Act.lift))
  expect dairy.maker is none and not dairy.hand.is_pressed
}

// Something that a careless visitor might do, in the pot or well outside it.
fn random_act(edit rng: random.Rng) -> Act {
  at = vec2(F32(rng.between(-15, 80)), F32(rng.between(-20, 50)))
  match rng.below(12) {
    0 => :pick_up(hand.Tool.all[rng.below(3)])
    1..=3 => :press(at)
    4 => :release
    else => :move_to(at)
  }
}

fn expect_sound(pot: Pot) {
  places = pot.specks.map(speck => speck.body.at) + pot.beads.map(bead => bead.body.at)
  expect places.all(at => 0 < at.x < 66 and -45 < at.y < 33)
  if pot.web.span is some(chain) {
    expect places[chain[0]].x > 65 and places[chain[chain.size - 1]].x < 1
  }

  // The proof takes the walls to be straight, but the pot has corners that curve in.
  for k, wall in pot.web.walls {
    if wall is none { continue }
    expect -0.33 < vessel.pot.distance(places[k]) < 0.1 and places[k].y > vessel.rim_y
  }
}

// The rules of heat, from one tick to the next.
fn expect_lawful_heat(before: Pot, after: Pot) {
  degrees = after.heat.degrees()
  if degrees < 25 { expect after.web.bonds.all(bond => bond.born < after.tick) }
  for k, speck in after.specks {
    was = before.specks[k]
    expect speck.stickiness >= was.stickiness and speck.tightness >= was.tightness
    if speck.stickiness > was.stickiness {
      expect degrees < 50 and not after.rennet.motes.is_empty()
    }

    // The specks are binned before the tick's bonds and collisions shift them.
    if speck.has_met_rennet and not was.has_met_rennet {
      expect after.rennet.motes.any(mote => (mote.at - speck.body.at).length() < 3)
    }
  }
}

// She acts once in every seven ticks. In the longer batches she also swings the dial between its
// ends, after each 170 acts, so that the pot is chilled or scalded partway through.
test "after rough handling at any heat, the rules have held and the sieve has just the curd" {
  set_time_limit(15m)
  (seed, lift_at, acts, dials): (Int, Int, Int, List<Int>) = each(
    (1, 260, 400, []),
    (2, 260, 400, []),
    (3, 260, 400, []),
    (1, 510, 640, [20, 60, 40]),
    (2, 510, 640, [60, 20, 45]),
    (3, 510, 640, [45, 60, 60]),
    (4, 510, 640, [36, 20, 20]),
  )
  var dairy = Dairy(seed), rng = random.new(seed)
  for turn in 0..acts {
    if turn % 170 == 0 and dials.get(turn / 170) is some(to) { dairy.perform(:turn_dial(to)) }
    dairy.perform(if turn == lift_at { :lift } else { random_act(edit rng) })
    for _ in 0..7 {
      before = copy dairy.pot
      dairy.step()
      expect_lawful_heat(before, dairy.pot)
    }

    expect_sound(dairy.pot)
  }

  expect dairy.made == [cheese.weigh(dairy.pot)]
  making.expect_just_the_curd_in_sieve(dairy.pot)
}

test "curd that's scooped up a wall doesn't cling to the air over the rim" {
  set_time_limit(3m)
  (seed, x) = each((1, 1.5), (2, 64.5), (4, 64.5))
  var dairy = Dairy { pot: making.just_set(seed), seed }, highest: F32 = 0
  run_ticks(edit dairy, 300)
  dairy.perform(:pick_up(:spoon))
  for _ in 0..16 {
    dairy.perform(:press(vec2(F32(x), 25)))
    for tick in 0..40 {
      dairy.perform(:move_to(vec2(F32(x), 25 - F32(tick) * 0.65)))
      dairy.step()
      expect_sound(dairy.pot)
      for speck in dairy.pot.specks { highest = min(highest, speck.body.at.y) }
    }
  }

  expect highest < vessel.rim_y
}

// The slightest change to a speck's path soon moves all of them, and so changes this sum.
fn fingerprint(pot: Pot) -> Int { pot.points().sum(point => Int(point.x) * 3 + Int(point.y)) }

// These figures were taken from the program, so that no change to them goes unnoticed.
test "a batch that's left at 32 turns out as it did, down to where each speck lies" {
  set_time_limit(5m)
  (batches, grams, fat_kept, moisture, print) = each(
    (0, 1072, 91, 38, 148581636),
    (1, 867, 36, 47, 144022589),
    (2, 962, 92, 31, 141666030),
    (3, 1357, 95, 50, 142360526),
    (4, 2391, 90, 72, 147484429),
  )
  var dairy = Dairy(batches)
  dairy.made = List.filled(batches, cheese.weigh(dairy.pot))
  dairy.perform(:watch)
  while dairy.made.size == batches { dairy.step() }
  made = dairy.made[batches]
  expect (made.grams, made.fat_kept, made.moisture) == (grams, fat_kept, moisture)
  expect fingerprint(dairy.pot) == print
}

// These ticks and rows were taken from the program, so that no change to a recipe goes unnoticed.
test "her six recipes are lifted at the same ticks as they were, and give the same rows" {
  set_time_limit(10m)
  var dairy = Dairy(1), lifted_at = List<Int>()
  dairy.perform(:watch)
  while dairy.made.size < 6 {
    was_lifted = dairy.pot.sieve.is_in_use()
    dairy.step()
    if dairy.pot.sieve.is_in_use() and not was_lifted { lifted_at.push(dairy.pot.tick) }
  }

  expect lifted_at == [2986, 2298, 4385, 2790, 2151, 4818]
  expect dairy.made.map(made => (made.kind.title, made.grams, made.fat_kept, made.hottest)) == [
    ("Gouda", 1081, 93, 32),
    ("Lean tomme", 824, 26, 32),
    ("Alpine", 953, 88, 32),
    ("Brie", 1339, 95, 32),
    ("Fromage frais", 2406, 94, 32),
    ("Alpine", 988, 89, 46),
  ]
}

test "the dial stops at its ends, and fresh milk or Watch brings it and the pot back to 32" {
  var dairy = Dairy(1)
  for act in [Act.turn_dial(21), :cooler, :cooler] { dairy.perform(act) }
  expect dairy.pot.heat.dial == 20

  for act in [Act.turn_dial(59), :warmer, :warmer] { dairy.perform(act) }
  run_ticks(edit dairy, 120)
  expect (dairy.pot.heat.dial, dairy.pot.heat.degrees()) == (60, 34)

  dairy.perform(each(Act.pour, Act.watch))
  expect (dairy.pot.heat.dial, dairy.pot.heat.degrees(), dairy.pot.heat.hottest) == (32, 32, 32)
}

test "a cut goes on to the floor while the dial is turned" {
  set_time_limit(3m)
  var dairy = Dairy { pot: making.just_set(), seed: 1 }
  dairy.perform(:pick_up(:knife))
  dairy.perform(:press(vec2(33, -5)))
  for y in -4..=35 {
    if 12 < y < 18 { dairy.perform(:warmer) }
    dairy.perform(:move_to(vec2(33, F32(y))))
    dairy.step()
  }

  expect dairy.pot.heat.dial == 37 and dairy.hand.is_pressed and not is_joined(dairy.pot)
}

test "turning the dial stops the cheesemaker, and leaves her pot as it is" {
  var dairy = Dairy(1)
  dairy.perform(:watch)
  run_ticks(edit dairy, 120)
  hers = copy dairy.pot
  dairy.perform(each(Act.warmer, Act.turn_dial(33)))
  expect dairy.maker is none and not dairy.hand.is_pressed and dairy.pot.heat.dial == 33
  expect dairy.pot.tick == 120 and fingerprint(dairy.pot) == fingerprint(hers)
  expect dairy.pot.rennet.drops_left == hers.rennet.drops_left
}

test "once the sieve is in, the temperature holds, and the dial doesn't even stop the cheesemaker" {
  set_time_limit(2m)
  var dairy = Dairy(1)
  dairy.perform(:turn_dial(55))
  run_ticks(edit dairy, 12 * 60)
  dairy.perform(:lift)
  dairy.maker = Maker(0)
  for act in [Act.warmer, :cooler, :turn_dial(20)] {
    dairy.perform(act)
    run_ticks(edit dairy, 60)
    expect (dairy.pot.heat.dial, dairy.pot.heat.degrees(), dairy.pot.heat.hottest) == (55, 44, 44)
  }

  expect dairy.maker is not none
}

// How high the curd stands between these distances from the left wall. Higher is less.
fn top_of_curd(pot: Pot, from: F32, to: F32) -> F32 {
  var top = vessel.depth
  for k, speck in pot.specks {
    at = speck.body.at
    if pot.protein.is_in_curd(k) and from <= at.x <= to { top = min(top, at.y) }
  }

  top
}

test "a firm pot that's left for ten minutes stays in the milk, set and just as moist" {
  set_time_limit(15m)
  var dairy = visiting.stirred_until("Set and firm", each(1, 2)).dairy
  start = copy dairy.pot
  for _ in 0..10 * 60 * 60 {
    fat = dairy.pot.fat.in_curd
    dairy.step()
    now = report.Report(dairy.pot)
    expect now.stage.title == "Set and firm" and now.cheese.moisture >= 78 and now.fat.curd >= fat
    expect top_of_curd(dairy.pot, 0, 66) > vessel.rim_y
  }

  // The web trembles, by less than a speck's radius.
  expect top_of_curd(dairy.pot, 0, 2) > top_of_curd(start, 0, 2) - 0.3
  expect top_of_curd(dairy.pot, 64, 66) > top_of_curd(start, 64, 66) - 0.3
}

test "an uncut pot that's left at 60 loses only its grip, and turning the heat down saves it" {
  set_time_limit(15m)
  var visit = visiting.stirred_until("Set and firm", each(3, 4))
  fat = visit.dairy.pot.fat.in_curd
  visit.perform(:turn_dial(60))
  visit.rest(5 * 60)
  now = report.Report(visit.dairy.pot)
  expect now.fat.curd >= fat
  expect (now.stage.title, now.grip) == ("Set, but soft", 0)

  visit.perform(:turn_dial(32))
  visit.wait_for_grip(95)
  visit.cut_three_times()
  visit.rest(20)
  visit.perform(:lift)
  visit.wait_for("Weighed")
  expect visit.dairy.made[0].fat_kept > 80
}

// The milk, the rennet, the stir and the heat all vary, and the dial is turned again at each
// minute.
test "however a pot got firm, and at any heat, it stays set, in the milk and with all it holds" {
  set_time_limit(15m)
  seed = each(11..=16)
  var visit = visiting.Visit { dairy: Dairy(seed) }, rng = random.new(seed)
  visit.bring_to(rng.between(28, 40))
  visit.drip_across(drops: rng.between(6, 12))
  visit.stir(rng.between(2, 12), pace: F32(rng.between(1, 3)))
  visit.wait_for("Set and firm")

  // The surface is at 0, and the curd's topmost specks bob about in it.
  var dairy = visit.dairy
  highest = min(top_of_curd(dairy.pot, 0, 66), 0) - 0.5
  for tick in 0..3 * 60 * 60 {
    if tick % 3600 == 0 { dairy.perform(:turn_dial(rng.between(20, 60))) }
    (fat, grams) = (dairy.pot.fat.in_curd, cheese.weigh(dairy.pot).grams)
    dairy.step()
    expect dairy.pot.web.is_set() and top_of_curd(dairy.pot, 0, 66) > highest
    expect dairy.pot.fat.in_curd >= fat and cheese.weigh(dairy.pot).grams >= grams
  }
}

test "the spoon doesn't tighten a firm pot that's uncut" {
  set_time_limit(5m)
  var visit = visiting.stirred_until("Set and firm", each(1..=4))
  visit.circle(10)
  visit.rest(20)
  expect visit.dairy.pot.specks.count(speck => speck.tightness > 0) == 0
}

test "the spoon doesn't squeeze the fat out of an uncut pot that has lost its grip" {
  set_time_limit(5m)
  var visit = visiting.stirred_until("Set and firm", each(5, 6))
  visit.perform(:turn_dial(60))
  visit.rest(90)
  visit.circle(10)
  visit.rest(20)
  expect visit.dairy.pot.beads.count(bead => bead.hold == :escaped) == 0
}
