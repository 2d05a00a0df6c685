// Specks of protein, and how they drift and jostle.
import random { Rng }
import ./bins { Bins }
import ./body { Body }
import ./flow { Flow }

pub const count = 1650
pub const radius: F32 = 0.32

// In tenths of a gram. Together the specks weigh 330 g, as the protein in ten liters of milk does.
pub const weight: u8 = 2

pub data Speck { body: Body }

pub fn Speck.drift(edit self, flow: Flow, edit rng: Rng) {
  @body.drift(flow, body.jitter(edit rng) * 5)
}

// Pushes apart the specks that overlap.
pub fn jostle(edit specks: List<Speck>, nearby: Bins) {
  nearby.each_pair(radius * 2, (one, other) => {
    push = body.overlap(specks[one].body.at, specks[other].body.at, radius * 2) * 0.3
    specks[one].body.at += push
    specks[other].body.at -= push
  })
}
