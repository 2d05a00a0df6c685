// One batch of milk, and all that happens to it.
import random { Rng }
import shading { Vec2 }
import ../rules/ledger { Ledger }
import ./bins { Bins }
import ./body { Body }
import ./fat { Bead }
import ./flow { Flow }
import ./rennet { Rennet }
import ./specks { Speck }
import ./time
import ./vessel

const fastest_stir: F32 = 35

// A speck or a bead has the same number here as in its ledger.
pub type Pot {
  pub readonly specks: List<Speck>,
  pub readonly beads: List<Bead>,
  pub readonly protein: Ledger,
  pub readonly fat: Ledger,
  pub readonly flow: Flow = Flow(),
  pub readonly rennet: Rennet = Rennet(),
  pub readonly tick: Int = 0,
  rng: Rng,
}

pub fn Pot.new(seed: Int) -> Pot {
  var rng = random.new(seed)
  fat_weights = List.filled_by(fat.count, bead => fat.weight_of(bead))
  var scattered = List<Speck>(), beads = List<Bead>()
  for _ in 0..specks.count { scattered.push(Speck { body: Body.anywhere(edit rng) }) }
  for weight in fat_weights { beads.push(Bead(weight, edit rng)) }
  Pot {
    specks: scattered,
    beads,
    protein: Ledger(List.filled(specks.count, specks.weight)),
    fat: Ledger(fat_weights),
    rng,
  }
}

pub fn Pot.drip(edit self, hand: Vec2) { @rennet.drip(hand) }

// Moves the spoon through the milk for one tick.
pub fn Pot.stir(edit self, at: Vec2, velocity: Vec2) {
  if not vessel.is_in_milk(at) { return }
  @flow.push(at, velocity * (fastest_stir / max(velocity.length(), fastest_stir)))
}

// Moves everything on by one tick.
pub fn Pot.step(edit self) {
  @tick += 1
  @flow.step(time.seconds(@tick), 0)
  @rennet.step(edit @flow, edit @rng)
  @drift()
  nearby = Bins(@specks.map(speck => speck.body.at))
  @rennet.touch(edit @specks, nearby)
  for edit speck in @specks { speck.ripen() }
  @settle(nearby)
}

fn Pot.drift(edit self) {
  for edit speck in @specks { speck.drift(@flow, edit @rng) }
  for edit bead in @beads { bead.drift(@flow, edit @rng) }
}

fn Pot.settle(edit self, nearby: Bins) {
  specks.jostle(edit @specks, nearby)
  fat.jostle(edit @beads)
  for edit bead in @beads {
    bead.shoulder(edit @specks, nearby)
    bead.body.at = vessel.confine(bead.body.at, bead.radius)
  }

  for edit speck in @specks { speck.body.at = vessel.confine(speck.body.at, specks.radius) }
}
