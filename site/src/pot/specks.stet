// Specks of protein, and how they drift and jostle.
import random { Rng }
import ./bins { Bins }
import ./body { Body }
import ./flow { Flow }
import ./time { tick_seconds }

pub const count = 1650
pub const radius: F32 = 0.32

// In tenths of a gram. Together the specks weigh 330 g, as the protein in ten liters of milk does.
pub const weight: u8 = 2

const seconds_to_turn_sticky: F32 = 9

// `stickiness` rises from 0 to 1 after the speck has met rennet.
pub data Speck { body: Body, has_met_rennet: Bool = false, stickiness: F32 = 0 }

pub fn Speck.drift(edit self, flow: Flow, edit rng: Rng) {
  @body.drift(flow, body.jitter(edit rng) * 5)
}

pub fn Speck.ripen(edit self) {
  if @has_met_rennet {
    @stickiness = min(@stickiness + tick_seconds / seconds_to_turn_sticky, 1)
  }
}

// Pushes apart the specks that overlap.
pub fn jostle(edit specks: List<Speck>, nearby: Bins) {
  nearby.each_pair(radius * 2, (one, other) => {
    push = body.overlap(specks[one].body.at, specks[other].body.at, radius * 2) * 0.3
    specks[one].body.at += push
    specks[other].body.at -= push
  })
}
