// The motion that specks, beads of fat and motes of rennet have in common.
import random { Rng }
import shading { Vec2, vec2 }
import ./flow { Flow }
import ./time { tick_seconds }
import ./vessel

const gravity: F32 = 12

// The share of its speed through the milk that a body loses at each tick.
const drag: F32 = 0.1

// A body's speed is how far it has come from where it `was` a tick ago. So moving `at` to settle a
// collision or a bond changes its speed too. The current carries both places alike, so that it
// gives no momentum, which would fling every body out of the eddies.
pub data Body { at: Vec2, was: Vec2 }

pub fn Body.resting(at: Vec2) -> Body { Body { at, was: at } }

pub fn Body.anywhere(edit rng: Rng) -> Body {
  loop {
    (across, down) = rng.float32_pair()
    at = vec2(across * vessel.width, down * vessel.depth)
    if vessel.is_in_milk(at) { return Body.resting(at) }
  }
}

// A random vector whose parts are from -1 to 1.
pub fn jitter(edit rng: Rng) -> Vec2 {
  (x, y) = rng.float32_pair()
  vec2(x * 2 - 1, y * 2 - 1)
}

// Moves for one tick. In the milk a body goes with the current, and at `own_velocity` through it.
// In the air it falls.
pub fn Body.drift(edit self, flow: Flow, own_velocity: Vec2) {
  last_move = @at - @was
  @was = if @at.y < 0 { @at } else { flow.carry(@at) }
  @at = @was
    + if @at.y < 0.3 {
      last_move * 0.97 + vec2(0, gravity * tick_seconds * tick_seconds)
    } else {
      last_move.mix(own_velocity * tick_seconds, drag)
    }
}

pub fn Body.carry_by(edit self, offset: Vec2) { (@at, @was) = (@at + offset, @was + offset) }

// How far `one` has to move, away from `other`, to be at least `gap` from it.
pub fn overlap(one: Vec2, other: Vec2, gap: F32) -> Vec2 {
  distance = max((one - other).length(), 0.001)
  (one - other) * (max(gap - distance, 0) / distance)
}
