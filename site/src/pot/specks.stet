// Specks of protein, and how they drift and jostle.
import random { Rng }
import shading { mix, smoothstep, vec2 }
import ./bins { Bins }
import ./body { Body }
import ./flow { Flow }
import ./time { tick_seconds }

pub const count = 1650
pub const radius: F32 = 0.32

// In tenths of a gram. Together the specks weigh 330 g, as the protein in ten liters of milk does.
pub const weight: u8 = 2

const elbow_room: F32 = 1.4
const seconds_to_turn_sticky: F32 = 13

// The F32s all run from 0 to 1.
pub data Speck {
  body: Body,
  has_met_rennet: Bool = false,
  stickiness: F32 = 0,  // This rises once the speck has met rennet.
  curdled: F32 = 0,     // This rises while it's part of the curd.
  exposure: F32 = 0,    // This is 1 on a face that the knife has made, and less farther in.
  tightness: F32 = 0,   // This rises to meet the exposure.
  piece: u32 = 0,       // Specks that are joined by bonds have the same number here.
}

pub fn Speck.is_on_cut(self) -> Bool { @exposure == 1 }

// Curd trembles less than loose specks do, and sinks as it tightens.
pub fn Speck.drift(edit self, flow: Flow, edit rng: Rng) {
  @body.drift(
    flow,
    body.jitter(edit rng) * mix(5, 1, @curdled) + vec2(0, @tightness * @curdled * 1.1),
  )
}

pub fn Speck.ripen(edit self, is_in_curd: Bool) {
  @curdled = mix(@curdled, if is_in_curd { 1 } else { 0 }, tick_seconds * 0.6)
  @tightness = mix(@tightness, @exposure, tick_seconds * 0.13)
  if @has_met_rennet {
    @stickiness = min(@stickiness + tick_seconds / seconds_to_turn_sticky, 1)
  }
}

// Pushes apart the specks that overlap, and more gently, those that crowd each other. Cut pieces
// grow a skin, which keeps them out of one another.
pub fn jostle(edit specks: List<Speck>, nearby: Bins) {
  nearby.each_pair(elbow_room, (one, other) => {
    (here, there) = (specks[one].body.at, specks[other].body.at)
    skin: F32 = if specks[one].piece == specks[other].piece {
      0
    } else {
      smoothstep(0, 0.4, min(specks[one].tightness, specks[other].tightness))
    }

    push = body.overlap(here, there, radius * 2) * 0.2
      + body.overlap(here, there, elbow_room) * mix(0.0025, 0.2, skin)
    specks[one].body.at += push
    specks[other].body.at -= push
  })
}
