// Beads of fat.
import random { Rng }
import ./bins { Bins }
import ./body { Body }
import ./flow { Flow }
import ./specks { Speck }

pub const count = 240

const largest_radius: F32 = 0.75

pub data Bead { body: Body, radius: F32 }

// In tenths of a gram. Beads come in three sizes, and together they weigh 360 g.
pub fn weight_of(bead: Int) -> u8 { u8([8, 12, 12, 28][bead % 4]) }

pub fn Bead.new(weight: u8, edit rng: Rng) -> Bead {
  Bead { body: Body.anywhere(edit rng), radius: F32(weight).sqrt() * 0.14 }
}

pub fn Bead.drift(edit self, flow: Flow, edit rng: Rng) {
  @body.drift(flow, body.jitter(edit rng) * 2)
}

// A bead shoulders specks aside, so the web has to grow around it.
pub fn Bead.shoulder(edit self, edit protein: List<Speck>, nearby: Bins) {
  (at, gap) = (@body.at, @radius + specks.radius * 0.5)
  nearby.each_near(at, gap, speck => {
    push = body.overlap(at, protein[speck].body.at, gap)
    @body.at += push * 0.15
    protein[speck].body.at -= push * 0.15
  })
}

// Pushes apart the beads that overlap.
pub fn jostle(edit beads: List<Bead>) {
  Bins(beads.map(bead => bead.body.at)).each_pair(largest_radius * 2, (one, other) => {
    gap = beads[one].radius + beads[other].radius
    push = body.overlap(beads[one].body.at, beads[other].body.at, gap) * 0.2
    beads[one].body.at += push
    beads[other].body.at -= push
  })
}
