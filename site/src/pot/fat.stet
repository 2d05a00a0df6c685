// Beads of fat, and how the web traps them and loses them.
import random { Rng }
import shading { mix, saturate, smoothstep, vec2 }
import ../rules/ledger { Ledger }
import ./bins { Bins }
import ./body { Body }
import ./flow { Flow }
import ./sieve { Sieve }
import ./specks { Speck }
import ./time { tick_seconds }

// In tenths of a gram. Beads come in three sizes, and together they weigh 360 g.
pub const weights: List<u8> = List.filled_by(240, bead => u8([8, 12, 12, 28][bead % 4]))

const largest_radius: F32 = 0.75
const seconds_to_grip: F32 = 22

// The grip that's lost in a second, for each degree of overheat.
const loosening: F32 = 0.0006

// A trapped bead is held beside one speck of the curd, with a `grip` that grows from 0 to 1. One
// that has been squeezed out is never caught again.
pub type Hold = adrift | trapped(speck: Size, grip: F32) | escaped

// `slipperiness` is the grip that it takes to keep this bead in tight curd.
pub data Bead { body: Body, radius: F32, slipperiness: F32, hold: Hold = :adrift }

pub fn Bead.new(weight: u8, edit rng: Rng) -> Bead {
  Bead {
    body: Body.anywhere(edit rng),
    radius: F32(weight).sqrt() * 0.14,
    slipperiness: mix(0.05, 0.95, F32(rng.float())),
  }
}

pub fn Bead.is_trapped(self) -> Bool { @hold is :trapped(_, _) }

pub fn Bead.grip(self) -> F32 {
  if @hold is :trapped(_, grip) { grip } else { 0 }
}

// Fat floats, but it makes little way until the milk clears. `clearness` runs from 0 to 1.
pub fn Bead.drift(edit self, flow: Flow, clearness: F32, edit rng: Rng) {
  rise: F32 = match @hold {
    :adrift => clearness * clearness
    :trapped(_, _) => 0
    :escaped => @radius * 6
  }

  @body.drift(flow, body.jitter(edit rng) * 2 - vec2(0, rise))
}

// Lets the web catch the bead, or lose it.
pub fn Bead.update_hold(edit self, protein: [Speck], ledger: Ledger, nearby: Bins, sieve: Sieve) {
  claim if 0 <= old @grip() <= 1 { 0 <= @grip() <= 1 }

  // Slack curd lets no bead escape, even one on which it has no grip.
  claim if old @grip() >= 0 and (every speck in protein { speck.is_slack() }) {
    (@hold is :escaped) == (old @hold is :escaped)
  }

  @hold = match @hold {
    :adrift => @caught(protein, ledger, nearby)
    :trapped(speck, _) if not ledger.is_in_curd(speck) => :adrift
    :trapped(speck, grip) if grip < squeeze(protein[speck], sieve) * @slipperiness => :escaped
    else => @hold
  }
}

// It takes three specks of curd to fence a bead in.
fn Bead.caught(self, protein: [Speck], ledger: Ledger, nearby: Bins) -> Hold {
  var fence = List<Size>()
  nearby.each_near(@body.at, @radius + 1, speck => if ledger.is_in_curd(speck) {
    fence.push(speck)
  })

  if fence.size < 3 { return :adrift }
  fence.sort_by(speck => (protein[speck].body.at - @body.at).length())
  :trapped(fence[0], 0)
}

// A grip only grows in curd that hasn't been cut, which is why it pays to wait. In a pot that's too
// hot it falls, cut or not.
pub fn Bead.update_grip(edit self, protein: [Speck], overheat: Int) {
  claim if 0 <= old @grip() <= 1 and overheat <= 20 { 0 <= @grip() <= 1 }

  :trapped(speck, grip) = @hold else return
  if overheat > 0 {
    @hold = :trapped(speck, max(grip - F32(overheat) * loosening * tick_seconds, 0))
    return
  }

  gain = saturate(1 - protein[speck].exposure * 2) * tick_seconds / seconds_to_grip
  @hold = :trapped(speck, min(grip + gain, 1))
}

// Tightening curd presses on its fat, and does so sooner in the sieve. At a cut face, even a full
// grip may not be enough.
fn squeeze(holder: Speck, sieve: Sieve) -> F32 {
  pressure = smoothstep(0, if holder.is_lifted(sieve) { 0.1 } else { 0.5 }, holder.tightness)
  pressure * if holder.is_on_cut() { 1.4 } else { 1 }
}

// A bead shoulders specks aside, so the web has to grow around it. One that has escaped slips
// through the gaps, and so does a loose one as the curd is lifted. Loose specks then slip past the
// trapped beads too, or they'd ride out of the pot on them.
pub fn Bead.shoulder(edit self, edit protein: List<Speck>, nearby: Bins, sieve: Sieve) {
  if @hold is :escaped or (@hold is :adrift and @body.at.y < 0) { return }
  (at, gap) = (@body.at, @radius + specks.radius * 0.5)
  nearby.each_near(at, gap, speck => {
    if protein[speck].is_lifted(sieve) and protein[speck].is_loose() { return }
    push = body.overlap(at, protein[speck].body.at, gap)
    @body.at += push * 0.15
    protein[speck].body.at -= push * 0.15
  })
}

// Keeps a trapped bead beside the speck that holds it.
pub fn Bead.follow_holder(edit self, protein: [Speck]) {
  :trapped(speck, _) = @hold else return
  toward = protein[speck].body.at - @body.at
  @body.at += toward.normalize_or_zero() * (max(toward.length() - @radius - 0.5, 0) * 0.2)
}

// Pushes apart the beads that overlap, except that a trapped bead never blocks a free one's way.
pub fn jostle(edit beads: List<Bead>) {
  Bins(beads.map(bead => bead.body.at)).each_pair(largest_radius * 2, (one, other) => {
    if beads[one].is_trapped() != beads[other].is_trapped() { return }
    gap = beads[one].radius + beads[other].radius
    push = body.overlap(beads[one].body.at, beads[other].body.at, gap) * 0.2
    beads[one].body.at += push
    beads[other].body.at -= push
  })
}
