// Helpers for tests in which a visitor works at the dairy, and reads the notebook at every tick.
import shading { Vec2, sin, vec2 }
import ./dairy { Dairy }
import ./hand { Act }
import ./pot/time
import ./report

// `headings` has each thing that the notebook has said of this batch, in order.
pub data Visit { dairy: Dairy, headings: List<Text> = [] }

// She begins with fresh milk, and spreads twelve drops across it.
pub fn Visit.new(seed: Int) -> Visit {
  var visit = Visit { dairy: Dairy(seed) }
  visit.drip_across()
  visit
}

pub fn Visit.heading(self) -> Str { report.stage_of(@dairy.pot).title }

fn Visit.step(edit self) {
  @dairy.step()
  if @headings.last() != @heading() { @headings.push(@heading()) }
}

pub fn Visit.perform(edit self, act: Act) {
  @dairy.perform(act)
  if act is :pour | :watch { self = Visit { dairy: @dairy } }
}

pub fn Visit.rest(edit self, seconds: Int) {
  for _ in 0..seconds * time.ticks_per_second { @step() }
}

pub fn Visit.wait_for(edit self, heading: Str) {
  deadline = @dairy.pot.tick + 60 * time.ticks_per_second
  while @heading() != heading and @dairy.pot.tick < deadline { @step() }
  expect @heading() == heading
}

pub fn Visit.drip_across(edit self) {
  @perform(:pick_up(:dropper))
  for k in 0..12 { @perform(:press(vec2(3 + F32(k) * 5.5, -6))) }
  @perform(:release)
}

// Moves the spoon in a figure of eight. Even at a pace of 1, it reaches the fastest stir there is.
pub fn Visit.stir(edit self, seconds: Int, pace: F32 = 3) {
  @perform(:pick_up(:spoon))
  @perform(:press(vec2(33, 16)))
  for tick in 0..seconds * time.ticks_per_second {
    angle = time.seconds(tick) * pace
    @perform(:move_to(vec2(33 + sin(angle) * 27, 16 + sin(angle * 2) * 12)))
    @step()
  }

  @perform(:release)
}

// Draws the knife in a straight line, in half a second.
pub fn Visit.cut(edit self, from: Vec2, to: Vec2) {
  @perform(:pick_up(:knife))
  @perform(:press(from))
  for tick in 1..=30 {
    @perform(:move_to(from + (to - from) * F32(tick) / 30))
    @step()
  }

  @perform(:release)
}
