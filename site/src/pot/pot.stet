// One batch of milk, and all that happens to it.
import random { Rng }
import shading { Vec2 }
import ../rules/crossing { Segment }
import ../rules/ledger { Ledger }
import ../rules/web { Web }
import ./bins { Bins }
import ./body { Body }
import ./droplets { Droplet }
import ./fat { Bead }
import ./flow { Flow }
import ./knitting
import ./pieces { Pieces }
import ./rennet { Rennet }
import ./specks { Speck }
import ./time
import ./vessel

const spoon_radius: F32 = 3
const fastest_stir: F32 = 35

// A speck or a bead has the same number here as in its ledger.
pub type Pot {
  pub readonly specks: List<Speck>,
  pub readonly beads: List<Bead>,
  pub readonly protein: Ledger,
  pub readonly fat: Ledger,
  pub readonly web: Web,
  pub readonly flow: Flow = Flow(),
  pub readonly rennet: Rennet = Rennet(),
  pub readonly droplets: List<Droplet> = [],
  pub readonly tick: Int = 0,
  rng: Rng,
}

pub fn Pot.new(seed: Int) -> Pot {
  var rng = random.new(seed)
  var scattered = List<Speck>(), beads = List<Bead>()
  for _ in 0..specks.count { scattered.push(Speck { body: Body.anywhere(edit rng) }) }
  for weight in fat.weights { beads.push(Bead(weight, edit rng)) }
  Pot {
    specks: scattered,
    beads,
    protein: Ledger(List.filled(specks.count, specks.weight)),
    fat: Ledger(fat.weights),
    web: Web(specks.count),
    rng,
  }
}

pub fn Pot.drip(edit self, hand: Vec2) { @rennet.drip(hand) }

// Moves the spoon for one tick. Milk flows round it, but curd is shoved along.
pub fn Pot.stir(edit self, at: Vec2, velocity: Vec2) {
  if not vessel.is_in_milk(at) { return }
  limited = velocity * (fastest_stir / max(velocity.length(), fastest_stir))
  @flow.push(at, limited)
  for edit speck in @specks {
    if (speck.body.at - at).length() < spoon_radius {
      speck.body.at += limited * (time.tick_seconds * 0.15 * speck.curdled)
    }
  }
}

// Draws the knife in a straight line.
pub fn Pot.cut(edit self, from: Vec2, to: Vec2) {
  stroke = Segment { from: vessel.to_point(from), to: vessel.to_point(to) }
  for bond in @web.cut(stroke, @specks.map(speck => vessel.to_point(speck.body.at))) {
    @specks[bond.a].exposure = 1
    @specks[bond.b].exposure = 1
  }
}

// Moves everything on by one tick.
pub fn Pot.step(edit self) {
  @tick += 1
  @flow.step(time.seconds(@tick), @curd_share())
  @rennet.step(edit @flow, edit @rng)
  @drift()
  nearby = Bins(@specks.map(speck => speck.body.at))
  @rennet.touch(edit @specks, nearby)
  for index, edit speck in @specks { speck.ripen(@protein.is_in_curd(index)) }
  for edit bead in @beads { bead.update_hold(@specks, @protein, nearby) }
  @settle(nearby)

  // The slower jobs take turns, so that no tick is much longer than the rest.
  match @tick % 6 {
    0 => {
      knitting.spread_exposure(@web, edit @specks)
      knitting.knit(edit @web, @specks, nearby, @tick, edit @rng)
    }
    1 => droplets.weep(edit @droplets, @specks, nearby, edit @rng)
    2 => @web.test_the_set()
    4 => @weigh()
    else => {}
  }
}

// How much of the protein is in the curd, from 0 to 1.
pub fn Pot.curd_share(self) -> F32 { F32(@protein.in_curd) / F32(@protein.in_milk) }

// How well the web grips the fat, from 0 to 1.
pub fn Pot.firmness(self) -> F32 {
  @beads.sum(bead => if bead.hold is :trapped(_, grip) { grip } else { 0 }) / F32(@beads.size)
}

// Brings the ledgers up to date with the web.
fn Pot.weigh(edit self) {
  Pieces(@web.bonds, @specks).label(edit @specks)
  for speck, is_curd in pieces.find_curd(@specks) {
    @protein.put(speck, if is_curd { :curd } else { :whey })
  }

  for index, bead in @beads {
    @fat.put(index, if bead.is_trapped() { :curd } else { :whey })
  }
}

fn Pot.drift(edit self) {
  droplets.step(edit @droplets, @flow)
  for edit speck in @specks { speck.drift(@flow, edit @rng) }
  clearness = @curd_share()
  for edit bead in @beads { bead.drift(@flow, clearness, edit @rng) }
}

fn Pot.settle(edit self, nearby: Bins) {
  knitting.pull(edit @web, edit @specks, @tick)
  specks.jostle(edit @specks, nearby)
  fat.jostle(edit @beads)
  for edit bead in @beads {
    bead.shoulder(edit @specks, nearby)
    bead.follow_holder(@specks)
    bead.body.at = vessel.confine(bead.body.at, bead.radius)
  }

  for edit speck in @specks { speck.body.at = vessel.confine(speck.body.at, specks.radius) }
  knitting.cling(edit @web, edit @specks)
}
