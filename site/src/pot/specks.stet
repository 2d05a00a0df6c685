// Specks of protein, and how they drift and jostle.
import random { Rng }
import shading { Vec2, mix, smoothstep, vec2 }
import ../rules/web { Web }
import ./bins { Bins }
import ./body { Body }
import ./flow { Flow }
import ./sieve { Sieve }
import ./time { tick_seconds }
import ./vessel

pub const count = 1650
pub const radius: F32 = 0.32

// In tenths of a gram. Together the specks weigh 330 g, as the protein in ten liters of milk does.
pub const weight: u8 = 2

const elbow_room: F32 = 1.4
const seconds_to_turn_sticky: F32 = 13

// The F32s all run from 0 to 1. `has_met_rennet` goes back to false if that rennet is killed.
pub data Speck {
  body: Body,
  has_met_rennet: Bool = false,
  stickiness: F32 = 0,  // This rises once the speck has met rennet.
  curdled: F32 = 0,     // This rises while it's part of the curd.
  exposure: F32 = 0,    // This is 1 on a face that the knife has made, and less farther in.
  tightness: F32 = 0,   // This rises to meet the exposure, or beyond it if it's cooked.
  piece: u32 = 0,       // Specks that are joined by bonds have the same number here.
}

// How far a bond may stretch depends on these. The tightness is allowed a little for rounding.
pub spec fn Speck.is_in_range(self) -> Bool {
  0 <= @exposure <= 1 and -0.001 <= @tightness <= 1.001
}

pub spec fn are_in_range(specks: [Speck]) -> Bool {
  every speck in specks { speck.is_in_range() }
}

// It hasn't tightened at all, and isn't about to.
pub spec fn Speck.is_slack(self) -> Bool { @exposure == 0 and @tightness == 0 }

// Rennet has done nothing to any speck since `before`.
pub spec fn are_as_sticky(specks: [Speck], before: [Speck]) -> Bool {
  specks.size == before.size and every index, speck in specks {
    identical(speck.stickiness, before[index].stickiness)
      and speck.has_met_rennet == before[index].has_met_rennet
  }
}

// Since `before`, only a speck that has met rennet has got stickier, and none has newly met it
// unless there were live motes.
pub spec fn are_only_renneted(specks: [Speck], before: [Speck], has_live_motes: Bool) -> Bool {
  specks.size == before.size and every index, speck in specks {
    if speck.has_met_rennet {
      before[index].has_met_rennet or has_live_motes
    } else {
      identical(speck.stickiness, before[index].stickiness)
    }
  }
}

// A cut face flinches at once, so that the knife leaves a line that can be seen.
pub fn Speck.lay_bare(edit self) { (@exposure, @tightness) = (1, max(@tightness, 0.35)) }

pub fn Speck.is_on_cut(self) -> Bool { @exposure == 1 }

// Whey leaves by the cut faces, so a speck is less exposed for each bond between it and one.
pub fn spread_exposure(web: Web, edit specks: List<Speck>) {
  claim if are_in_range(old specks) { are_in_range(specks) }
  claim if (every speck in old specks { speck.is_slack() }) {
    every speck in specks { speck.is_slack() }
  }

  for bond in web.bonds {
    (a, b) = (specks[bond.a].exposure, specks[bond.b].exposure)
    specks[bond.a].exposure = max(a, b * 0.93)
    specks[bond.b].exposure = max(b, a * 0.93)
  }
}

pub fn Speck.is_loose(self) -> Bool { @curdled <= 0.5 }

// The spoon can toss a speck over the rim too, but that doesn't lift it.
pub fn Speck.is_lifted(self, sieve: Sieve) -> Bool {
  sieve.is_in_use() and @body.at.y < vessel.rim_y
}

// Curd trembles less than loose specks do, and sinks as it tightens.
pub fn Speck.drift(edit self, flow: Flow, edit rng: Rng) {
  @body.drift(
    flow,
    body.jitter(edit rng) * mix(5, 1, @curdled) + vec2(0, @tightness * @curdled * 1.1),
  )
}

// `cooking` runs from 0 to 1.
pub fn Speck.ripen(edit self, is_in_curd: Bool, sieve: Sieve, rennet_pace: F32, cooking: F32) {
  claim if old @is_in_range() and 0 <= cooking <= 1 { @is_in_range() }
  claim if old @is_slack() and not sieve.is_in_use() and 0 <= cooking <= 1 { @is_slack() }
  claim identical(@body, old @body)

  @curdled = mix(@curdled, if is_in_curd { 1 } else { 0 }, tick_seconds * 0.6)

  // In the sieve, even uncut curd is pressed a little by its own weight.
  if @is_lifted(sieve) { @exposure = max(@exposure, 0.35) }

  // Cooking tightens curd faster, and deeper behind a cut face. It doesn't swell again as it cools.
  wanted = min(@exposure * (1 + cooking * 0.6), 1)
  @tightness = max(@tightness, mix(@tightness, wanted, tick_seconds * 0.13 * (1 + cooking)))
  if @has_met_rennet {
    @stickiness = min(@stickiness + tick_seconds / seconds_to_turn_sticky * rennet_pace, 1)
  }
}

// Pushes apart the specks that overlap, and more gently, those that crowd each other.
pub fn jostle(edit specks: List<Speck>, nearby: Bins) {
  nearby.each_pair(elbow_room, (one, other) => {
    push = specks[one].push_from(specks[other])
    specks[one].body.at += push
    specks[other].body.at -= push
  })
}

fn Speck.push_from(self, other: Speck) -> Vec2 {
  (here, there) = (@body.at, other.body.at)

  // Loose specks wash through curd that's leaving the pot, and don't ride out on top of it.
  if here.y < 0 and @is_loose() != other.is_loose() { return Vec2.zero() }

  // Cut pieces grow a skin, which keeps them out of one another.
  skin: F32 = if @piece == other.piece {
    0
  } else {
    smoothstep(0, 0.4, min(@tightness, other.tightness))
  }

  distance = max((here - there).length(), 0.001)
  push =
    max(radius * 2 - distance, 0) * 0.2 + max(elbow_room - distance, 0) * mix(0.0025, 0.2, skin)
  (here - there) * (push / distance)
}
