// Helpers for tests in which a visitor works at the dairy, and checks the notebook at every tick.
import graph { UnionFind }
import shading { Vec2, vec2 }
import ./dairy { Dairy }
import ./hand { Act }
import ./handling
import ./pot/heat { Degrees }
import ./pot/pot { Pot }
import ./pot/time
import ./report

// `headings` has each thing that the notebook has said of this batch, in order. The rest is her own
// record of it: whether she has seen the blue chain or live rennet, and the protein in the curd at
// each tick. `ticks_unnoticed` is how long a web has spanned the pot without being called set.
pub data Visit {
  dairy: Dairy,
  headings: List<Text> = [],
  has_seen_chain: Bool = false,
  has_seen_live_rennet: Bool = false,
  curd_weights: List<Int> = [],
  ticks_unnoticed: Int = 0,
}

// She begins with fresh milk, and spreads twelve drops across it.
pub fn Visit.new(seed: Int) -> Visit {
  var visit = Visit { dairy: Dairy(seed) }
  visit.drip_across()
  visit
}

// The same, stirred and then left, at the moment that this heading first fits.
pub fn stirred_until(heading: Str, seed: Int, stir_seconds: Int = 5, pace: F32 = 3) -> Visit {
  var visit = Visit(seed)
  visit.stir(stir_seconds, pace: pace)
  visit.wait_for(heading)
  visit
}

pub fn Visit.heading(self) -> Str { report.stage_of(@dairy.pot).title }

pub fn Visit.step(edit self) {
  @dairy.step()
  if @headings.last() != @heading() { @headings.push(@heading()) }
  if @dairy.pot.web.span is not none { @has_seen_chain = true }
  if not @dairy.pot.rennet.motes.is_empty() { @has_seen_live_rennet = true }
  @curd_weights.push(@dairy.pot.protein.in_curd)
  expect @fair_headings().has(@heading())

  (is_spanned, is_called_set) = (is_wall_to_wall(@dairy.pot), @heading().starts_with("Set"))
  @ticks_unnoticed = if is_spanned and not is_called_set { @ticks_unnoticed + 1 } else { 0 }
  expect (is_spanned or not is_called_set) and @ticks_unnoticed < 6
}

// Whether one web is stuck to both walls. This shares nothing with the pot's own search.
fn is_wall_to_wall(pot: Pot) -> Bool {
  var joined = UnionFind()
  for bond in pot.web.bonds { _ = joined.union(bond.a, bond.b) }
  (left, right) = (pot.specks.size, pot.specks.size + 1)
  for index, speck in pot.specks {
    if pot.web.walls[index] is none { continue }
    if speck.body.at.x < 0.33 { _ = joined.union(index, left) }
    if speck.body.at.x > 65.67 { _ = joined.union(index, right) }
  }

  joined.find(left) == joined.find(right)
}

// What the notebook may say now. This goes by what she has seen, and not by the pot's own memory.
fn Visit.fair_headings(self) -> List<Text> {
  pot = @dairy.pot
  if pot.sieve.is_in_use() { return ["Lifting", "Weighed"] }
  laid_bare = pot.specks.count(speck => speck.is_on_cut())
  if pot.web.span is not none {
    return if laid_bare > 0 { ["Set, and partly cut"] } else { ["Set, but soft", "Set and firm"] }
  }

  // Ten seconds lie between the first and the last of 601 ticks.
  ticks = @curd_weights.size
  has_stayed_curdled = ticks >= 601 and @curd_weights[ticks - 601..].all(curd => curd >= 3135)
  if @has_seen_chain or has_stayed_curdled {
    return if laid_bare > 0 { ["Cut and weeping"] } else { ["Broken curd"] }
  }

  if laid_bare >= 20 { return ["Cut and weeping"] }
  if @has_seen_live_rennet { return ["Turning sticky", "Knitting"] }
  match pot.heat.degrees() {
    20..=24 => ["Cool milk"]
    25..=49 => ["Warm milk"]
    else => ["Hot milk"]
  }
}

pub fn Visit.perform(edit self, act: Act) {
  @dairy.perform(act)
  if act is :pour | :watch { self = Visit { dairy: @dairy } }
}

pub fn Visit.rest(edit self, seconds: Int) {
  for _ in 0..seconds * time.ticks_per_second { @step() }
}

pub fn Visit.wait_for(edit self, heading: Str) {
  deadline = @dairy.pot.tick + 60 * time.ticks_per_second
  while @heading() != heading and @dairy.pot.tick < deadline { @step() }
  expect @heading() == heading
}

pub fn Visit.wait_for_grip(edit self, percent: Int) {
  deadline = @dairy.pot.tick + 120 * time.ticks_per_second
  while report.Report(@dairy.pot).grip < percent and @dairy.pot.tick < deadline { @step() }
  expect report.Report(@dairy.pot).grip >= percent
}

// Turns the dial, and waits until the pot has come to it.
pub fn Visit.bring_to(edit self, degrees: Degrees) {
  @perform(:turn_dial(degrees))
  while @dairy.pot.heat.trend() != :holding { @step() }
}

pub fn Visit.drip_across(edit self, drops: Int = 12) {
  handling.drip_across(edit @dairy, drops: drops)
}

// Moves the spoon in a figure of eight. Even at a pace of 1, it reaches the fastest stir there is.
pub fn Visit.stir(edit self, seconds: Int, pace: F32 = 3) {
  @perform(:pick_up(:spoon))
  @perform(:press(handling.figure_of_eight(0)))
  for tick in 0..seconds * time.ticks_per_second {
    @perform(:move_to(handling.figure_of_eight(time.seconds(tick) * pace)))
    @step()
  }

  @perform(:release)
}

// Moves the spoon in wide circles, at two seconds a turn.
pub fn Visit.circle(edit self, seconds: Int) {
  @perform(:pick_up(:spoon))
  @perform(:press(vec2(61, 16)))
  for tick in 0..seconds * time.ticks_per_second {
    @perform(:move_to(vec2(33, 16) + shading.direction(time.seconds(tick) * 3.1416) * vec2(28, 13)))
    @step()
  }

  @perform(:release)
}

// Draws the knife in a straight line, which takes half a second unless she's given more ticks.
pub fn Visit.cut(edit self, from: Vec2, to: Vec2, ticks: Int = 30) {
  @perform(:pick_up(:knife))
  @perform(:press(from))
  for tick in 1..=ticks {
    @perform(:move_to(from + (to - from) * F32(tick) / F32(ticks)))
    @step()
  }

  @perform(:release)
}

pub fn Visit.cut_three_times(edit self) {
  for k in 1..4 { @cut(vec2(F32(k) * 16.5, -5), vec2(F32(k) * 16.5, 35)) }
}
