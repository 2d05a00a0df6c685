// Specks of protein, and how they drift and jostle.
import random { Rng }
import shading { mix }
import ./bins { Bins }
import ./body { Body }
import ./flow { Flow }
import ./time { tick_seconds }

pub const count = 1650
pub const radius: F32 = 0.32

// In tenths of a gram. Together the specks weigh 330 g, as the protein in ten liters of milk does.
pub const weight: u8 = 2

const elbow_room: F32 = 1.25
const seconds_to_turn_sticky: F32 = 13

// `stickiness` rises from 0 to 1 after the speck has met rennet, and `curdled` does so after it has
// become part of the curd.
pub data Speck { body: Body, has_met_rennet: Bool = false, stickiness: F32 = 0, curdled: F32 = 0 }

pub fn Speck.drift(edit self, flow: Flow, edit rng: Rng) {
  @body.drift(flow, body.jitter(edit rng) * mix(5, 1, @curdled))
}

pub fn Speck.ripen(edit self, is_in_curd: Bool) {
  @curdled = mix(@curdled, if is_in_curd { 1 } else { 0 }, tick_seconds * 0.6)
  if @has_met_rennet {
    @stickiness = min(@stickiness + tick_seconds / seconds_to_turn_sticky, 1)
  }
}

// Pushes apart the specks that overlap, and more gently, those that crowd each other.
pub fn jostle(edit specks: List<Speck>, nearby: Bins) {
  nearby.each_pair(elbow_room, (one, other) => {
    (here, there) = (specks[one].body.at, specks[other].body.at)
    push =
      body.overlap(here, there, radius * 2) * 0.25 + body.overlap(here, there, elbow_room) * 0.004
    specks[one].body.at += push
    specks[other].body.at -= push
  })
}
