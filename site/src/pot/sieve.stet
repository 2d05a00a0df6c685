// The sieve. It slides down behind the curd, scoops it out of the pot, and hangs there to drain.
import shading { mix, smoothstep }
import ./time
import ./vessel { Bowl }

// The seconds after which it has reached the floor, has reached the top, and has drained.
const lowered: F32 = 1.5
const raised: F32 = 8
const drained: F32 = 11.5

const top_y: F32 = -7
const out_of_sight_y: F32 = -45

// `ticks` is how long ago the lift began, or none if it hasn't.
pub type Sieve { ticks: Size? = none }

pub fn Sieve.new() -> Sieve { Sieve {} }

pub fn Sieve.start(edit self) { @ticks = @ticks else 0 }

pub fn Sieve.step(edit self) { @ticks = @ticks.map(ticks => ticks + 1) }

fn Sieve.seconds(self) -> F32 { time.seconds(@ticks else 0) }

pub fn Sieve.is_in_use(self) -> Bool { @ticks is not none }
pub fn Sieve.has_drained(self) -> Bool { @seconds() >= drained }

// How fast whey runs out of it, from 0 to 1.
pub fn Sieve.wetness(self) -> F32 {
  mix(0.01, 1, smoothstep(drained + 1, raised - 1, @seconds()))
}

// Its mesh sags as it takes the weight, which gathers the curd toward the middle.
pub fn Sieve.shape(self) -> Bowl {
  lift = smoothstep(lowered, raised, @seconds())
  dipped = mix(out_of_sight_y, vessel.depth, smoothstep(0, lowered, @seconds()))
  Bowl { floor_y: mix(dipped, top_y, lift), corner_radius: mix(vessel.pot.corner_radius, 17, lift) }
}

// What the curd rests on, which is the pot until the sieve is under it.
pub fn Sieve.support(self) -> Bowl {
  if @seconds() < lowered { vessel.pot } else { @shape() }
}
