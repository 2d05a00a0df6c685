// The curdling agent. It falls in drops, and each drop plunges into the milk and breaks up into
// motes. Rennet is an enzyme, so a mote is never used up, though heat can kill it.
import random { Rng }
import shading { Vec2, clamp, vec2 }
import ./bins { Bins }
import ./body { Body }
import ./flow { Flow }
import ./specks { Speck }
import ./time { tick_seconds }
import ./vessel

pub const drops_per_batch = 12
const motes_per_drop = 36
const motes_per_tick = 2

// A speck has met a mote once they're this close.
pub const reach: F32 = 0.9

pub data Drop { at: Vec2, speed: F32 = 0, motes: Int = motes_per_drop, is_dead: Bool = false }

// `dripped_at` is the latest drop's tick. `motes` has just the live ones, and `has_had_live_motes`
// stays true after they've died.
pub type Rennet {
  pub readonly drops_left: Size = drops_per_batch,
  pub readonly dripped_at: Int? = none,
  pub readonly drops: List<Drop> = [],
  pub readonly motes: List<Body> = [],
  pub readonly dead_motes: List<Body> = [],
  pub readonly has_had_live_motes: Bool = false,
}
  claim if not @motes.is_empty() { @has_had_live_motes }

pub fn Rennet.new() -> Rennet { Rennet {} }

// The dropper is held over the pot, however near or far the hand is.
pub fn dropper_tip(hand: Vec2) -> Vec2 {
  vec2(clamp(hand.x, 2, vessel.width - 2), clamp(hand.y, -10, -6))
}

pub fn Rennet.drip(edit self, hand: Vec2, tick: Int) {
  if @drops_left == 0 { return }
  @drops_left -= 1
  @dripped_at = tick
  @drops.push(Drop { at: dropper_tip(hand) })
}

// Whether any is alive, in the milk or on its way there.
pub fn Rennet.is_alive(self) -> Bool {
  not @motes.is_empty() or @drops.any(drop => not drop.is_dead)
}

// Nothing is alive but the drops that are still in the air.
pub spec fn Rennet.is_scalded(self) -> Bool {
  @motes.is_empty() and every drop in @drops { drop.is_dead or drop.at.y < 0 }
}

pub fn Rennet.step(edit self, edit flow: Flow, is_scalding: Bool, edit rng: Rng) {
  claim if is_scalding { @is_scalded() }

  // Nothing comes back to life.
  claim if not old @is_alive() { not @is_alive() }
  claim @has_had_live_motes == (old @has_had_live_motes or not @motes.is_empty())

  if is_scalding { @dead_motes.append(replace(edit @motes, [])) }
  for edit drop in @drops {
    drop.speed += 50 * tick_seconds
    drop.at.y += drop.speed * tick_seconds
    if drop.at.y < 0 { continue }
    flow.push(drop.at, vec2(0, drop.speed * 0.3))
    if is_scalding { drop.is_dead = true }
    for _ in 0..motes_per_tick {
      mote = Body.resting(drop.at + body.jitter(edit rng) * 0.8)
      if drop.is_dead { @dead_motes.push(mote) } else { @motes.push(mote) }
    }

    drop.motes -= motes_per_tick
  }

  @drops.retain(drop => drop.motes > 0)
  if not @motes.is_empty() { @has_had_live_motes = true }
  scatter(edit @motes, flow, edit rng)
  scatter(edit @dead_motes, flow, edit rng)
}

fn scatter(edit motes: List<Body>, flow: Flow, edit rng: Rng) {
  for edit mote in motes {
    // A quick current is full of eddies that are too small for the grid, and they scatter motes.
    restlessness = 14 + min(flow.velocity_at(mote.at).length(), 12) * 2.5
    mote.drift(flow, body.jitter(edit rng) * restlessness)
    mote.at = vessel.pot.confine(mote.at, 0.2)
  }
}

// Live motes get to work on the specks that they meet. Scalding kills what was already at work.
pub fn Rennet.touch(self, edit protein: List<Speck>, nearby: Bins, is_scalding: Bool) {
  if is_scalding {
    for edit speck in protein { speck.has_met_rennet = false }
  }

  for mote in @motes {
    nearby.each_near(mote.at, reach, speck => { protein[speck].has_met_rennet = true })
  }
}
