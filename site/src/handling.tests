// Helpers for tests that work at the dairy. visiting.tests adds a visitor who checks every tick.
import shading { Vec2, sin, vec2 }
import ./dairy { Dairy }
import ./pot/making

pub fn run_ticks(edit dairy: Dairy, ticks: Int) {
  for _ in 0..ticks { dairy.step() }
}

// One drop over the middle, which lands 29 ticks later. The dropper has to be in hand.
pub fn drip_once(edit dairy: Dairy) {
  dairy.perform(:press(vec2(33, -6)))
  dairy.perform(:release)
}

pub fn drip_across(edit dairy: Dairy, drops: Int = 12) {
  dairy.perform(:pick_up(:dropper))
  for at in making.places_across(drops) { dairy.perform(:press(at)) }
  dairy.perform(:release)
}

// Where a spoon is, this far round a figure of eight that fills the pot.
pub fn figure_of_eight(angle: F32) -> Vec2 { vec2(33 + sin(angle) * 27, 16 + sin(angle * 2) * 12) }

// One move of the knife, from above the rim straight down to this place. It's left pressed.
pub fn plunge_knife(edit dairy: Dairy, to: Vec2) {
  dairy.perform(:pick_up(:knife))
  dairy.perform(:press(vec2(to.x, -5)))
  dairy.perform(:move_to(to))
}

// The same, but it's let go before the next tick.
pub fn flick_knife(edit dairy: Dairy, to: Vec2) {
  plunge_knife(edit dairy, to)
  dairy.perform(:release)
}
