// One batch of milk, and all that happens to it.
import random { Rng }
import shading { Vec2, vec2 }
import ../rules/chain { Bond }
import ../rules/crossing { Point, Segment }
import ../rules/ledger { Ledger }
import ../rules/wake { Wake }
import ../rules/web { Web }
import ./bins { Bins }
import ./body { Body }
import ./clinging
import ./droplets { Droplet }
import ./fat { Bead }
import ./flow { Flow }
import ./heat { Degrees, Heat, Trend }
import ./knitting
import ./memory { Memory }
import ./pieces { Pieces }
import ./rennet { Rennet }
import ./sieve { Sieve }
import ./specks { Speck }
import ./time
import ./tugging
import ./vessel

const spoon_radius: F32 = 3
const fastest_stir: F32 = 35

// A speck or a bead has the same number here as in its ledger.
pub type Pot {
  pub readonly specks: List<Speck>,
  pub readonly beads: List<Bead>,
  pub readonly protein: Ledger,
  pub readonly fat: Ledger,
  pub readonly web: Web,
  pub readonly flow: Flow = Flow(),
  pub readonly heat: Heat = Heat(),
  pub readonly rennet: Rennet = Rennet(),
  pub readonly droplets: List<Droplet> = [],
  pub readonly sieve: Sieve = Sieve(),
  pub readonly tick: Int = 0,
  pub readonly memory: Memory = Memory(),
  rng: Rng,
}
  // Whatever is done to the pot, the curd and the whey hold 330 g of protein and 360 g of fat.
  claim @protein.in_curd + @protein.in_whey == 3300
  claim @fat.in_curd + @fat.in_whey == 3600
  // Each speck and each bead that's drawn is in its ledger once, and never changes its weight.
  claim @specks.size == 1650 and @protein.portions.size == 1650 and @web.walls.size == 1650
  claim @beads.size == 240 and @fat.portions.size == 240
  claim every portion in @protein.portions { portion.weight == 2 }
  claim every index, portion in @fat.portions { portion.weight == fat.weights[index] }
  // The fat that's counted in the curd is just the fat that's trapped.
  claim every index, bead in @beads { (@fat.portions[index].place == :curd) == bead.is_trapped() }
  // No set goes unnoticed, however brief.
  claim if @web.is_set() { @memory.has_been_set }
  // The clock runs just while the curd holds at least 95% of the protein, which is 313.5 g.
  claim (@memory.curdled_since is not none) == (@protein.in_curd >= 3135)
  // Nothing clings to a wall once the sieve is in.
  claim if @sieve.is_in_use() {
    every wall in @web.walls { wall is none }
  }
  // Until the knife has broken a bond or the sieve is in, nothing tightens or is squeezed out.
  claim if not @has_been_cut() and not @sieve.is_in_use() {
    (every speck in @specks { speck.is_slack() })
      and every bead in @beads { bead.hold is not :escaped }
  }
  // What's claimed of tearing and of the search relies on these.
  claim specks.are_in_range(@specks)
  claim every bond in @web.bonds { tugging.is_sound(bond, @tick) }
  claim @tick >= 0
  // What's claimed of slack curd relies on this.
  claim every bead in @beads { 0 <= bead.grip() <= 1 }
  // Only a tick or the knife changes the bonds, or what the pot remembers.
  claim every pub method except [step, cut, cut_passing] {
    @web.bonds == old @web.bonds and @memory == old @memory
  }
  claim every pub method except [step] { @tick == old @tick }
  // Only the dropper spends rennet, or changes the time of the latest drop.
  claim every pub method except [drip] {
    @rennet.drops_left == old @rennet.drops_left and @rennet.dripped_at == old @rennet.dripped_at
  }
  // Only a tick makes a speck stickier, or lets rennet into the milk.
  claim every pub method except [step] {
    specks.are_as_sticky(@specks, old @specks) and identical(@rennet.motes, old @rennet.motes)
  }
  claim every pub method except [step, drip] { identical(@rennet, old @rennet) }
  // Only a tick or the spoon moves a speck.
  claim every pub method except [step, stir] {
    (every index, speck in @specks { identical(speck.body, (old @specks)[index].body) })
      and if old @touches_where_it_clings() { @touches_where_it_clings() }
  }
  // Only a tick moves anything between the curd and the whey.
  claim every pub method except [step] { @protein == old @protein and @fat == old @fat }
  // Once the sieve is in, it stays in, and no bond forms or breaks.
  claim every pub method {
    if old @sieve.is_in_use() { @sieve.is_in_use() and @web.bonds == old @web.bonds }
  }
  // Only a tick or the dial changes the heat, and neither does once the sieve is in.
  claim every pub method except [step, turn_dial] { @heat == old @heat }
  claim every pub method {
    if old @sieve.is_in_use() { @heat == old @heat }
  }
  // Nothing but lifting sends the sieve in.
  claim every pub method except [lift] { @sieve.is_in_use() == old @sieve.is_in_use() }

// The spoon may shove a clinging speck off its wall, but the next tick makes this true again.
pub spec fn Pot.touches_where_it_clings(self) -> Bool {
  clinging.touch_their_walls(@specks, @web.walls)
}

// The milk has no live rennet, and none is still at work on a speck.
pub spec fn Pot.is_inert(self) -> Bool {
  @rennet.motes.is_empty() and every speck in @specks { not speck.has_met_rennet }
}

// One tick in each tenth of a second is the search's turn.
pub spec fn Pot.is_search_tick(self) -> Bool { @tick % (time.ticks_per_second / 10) == 2 }

// No bond has formed, the sieve is out, nothing is remembered, and the dial and the pot are at 32.
pub spec fn Pot.is_fresh(self) -> Bool {
  @web.bonds.is_empty()
    and not @sieve.is_in_use()
    and not @memory.has_been_set
    and not @has_been_cut()
    and @memory.curdled_since is none
    and @rennet.dripped_at is none
    and (@heat.dial, @heat.steps, @heat.hottest) == (32, 32 * 120, 32)
}

pub fn Pot.new(seed: Int) -> Pot {
  claim result.is_fresh() and result.tick == 0 and result.touches_where_it_clings()

  var rng = random.new(seed)
  var scattered = List<Speck>(), beads = List<Bead>()
  for _ in 0..specks.count { scattered.push(Speck { body: Body.anywhere(edit rng) }) }
  for weight in fat.weights { beads.push(Bead(weight, edit rng)) }
  Pot {
    specks: scattered,
    beads,
    protein: Ledger(List.filled(specks.count, specks.weight)),
    fat: Ledger(fat.weights),
    web: Web(specks.count),
    rng,
  }
}

pub fn Pot.drip(edit self, hand: Vec2) {
  claim if @rennet.drops_left < old @rennet.drops_left {
    @rennet.dripped_at == @tick
  } else {
    @rennet.dripped_at == old @rennet.dripped_at
  }

  @rennet.drip(hand, @tick)
}

pub fn Pot.turn_dial(edit self, to: Degrees) {
  claim @heat.dial == if @sieve.is_in_use() { old @heat.dial } else { to }
  claim @heat.steps == old @heat.steps and @heat.hottest == old @heat.hottest

  if not @sieve.is_in_use() { @heat.turn_dial(to) }
}

// Moves the spoon for one tick. Milk flows round it, but curd is shoved along.
pub fn Pot.stir(edit self, at: Vec2, velocity: Vec2) {
  if not vessel.is_in_milk(at) { return }
  limited = velocity * (fastest_stir / max(velocity.length(), fastest_stir))
  @flow.push(at, limited)
  for edit speck in @specks {
    if (speck.body.at - at).length() < spoon_radius {
      speck.body.at += limited * (time.tick_seconds * 0.15 * speck.curdled)
    }
  }
}

pub fn Pot.points(self) -> List<Point> {
  // The knife meets each speck where it's drawn.
  claim result.size == @specks.size
    and every index, speck in @specks { result[index] == vessel.to_point(speck.body.at) }

  @specks.map(speck => vessel.to_point(speck.body.at))
}

// Whether the line from one place to another crosses a bond, while the specks are at these points.
pub spec fn is_in_path(bond: Bond, from: Vec2, to: Vec2, points: [Point]) -> Bool {
  opaque
  path = Segment { from: vessel.to_point(from), to: vessel.to_point(to) }
  bond.a < points.size
    and bond.b < points.size
    and crossing.crosses(path, Segment { from: points[bond.a], to: points[bond.b] })
}

// Draws the knife in a straight line.
pub fn Pot.cut(edit self, from: Vec2, to: Vec2) {
  spec path = Segment { from: vessel.to_point(from), to: vessel.to_point(to) }
  claim @web.bonds
    == if @sieve.is_in_use() {
      old @web.bonds
    } else {
      (old @web.bonds).filter(bond => not web.is_crossed(bond, path, old @points()))
    }

  // The same, bond by bond, which is how the hand's proofs use it.
  claim every bond in @web.bonds { (old @web.bonds).has(bond) }
  claim every bond in old @web.bonds {
    @web.bonds.has(bond) == (@sieve.is_in_use() or not is_in_path(bond, from, to, old @points()))
  }

  claim @memory == (old @memory).after_knife(@web.bonds.size < old @web.bonds.size, @tick)
  claim @points() == old @points()

  if @sieve.is_in_use() { return }
  stroke = Segment { from: vessel.to_point(from), to: vessel.to_point(to) }
  @lay_bare(@web.cut(stroke, @points()))
}

// Whether a bond goes over a place, as the specks move from one set of points to the next.
pub spec fn drifts_over(bond: Bond, at: Vec2, before: [Point], after: [Point]) -> Bool {
  opaque
  bond.a < min(before.size, after.size)
    and bond.b < min(before.size, after.size)
    and crossing.passes_over(
      vessel.to_point(at),
      Segment { from: before[bond.a], to: before[bond.b] },
      Segment { from: after[bond.a], to: after[bond.b] },
    )
}

// The knife's tip has been held here for the last tick, which began with the specks at these
// points. It cuts each bond that has gone over it, but not one that has only just formed.
pub fn Pot.cut_passing(edit self, tip: Vec2, before: [Point]) {
  proved require before.size == @specks.size
  claim every bond in @web.bonds { (old @web.bonds).has(bond) }
  claim every bond in old @web.bonds {
    @web.bonds.has(bond)
      == (@sieve.is_in_use()
        or bond.born == @tick
        or not drifts_over(bond, tip, before, old @points()))
  }

  claim @memory == (old @memory).after_knife(@web.bonds.size < old @web.bonds.size, @tick)
  claim @points() == old @points()
  claim @web.is_set() == (old @web.is_set() and @web.is_spanned())
  claim if @web.is_spanned() { old @web.is_spanned() }

  if @sieve.is_in_use() { return }
  (point, after) = (vessel.to_point(tip), @points())
  broken = @web.bonds.filter(
    bond => bond.born < @tick
      and crossing.passes_over(
        point,
        Segment { from: before[bond.a], to: before[bond.b] },
        Segment { from: after[bond.a], to: after[bond.b] },
      )
  )
  @web.tear(broken)

  // The memory's proof is slow to find without this.
  prove broken.is_empty() == (@web.bonds.size == old @web.bonds.size)
  @lay_bare(broken)
}

// The bonds that the knife has broken leave cut faces.
fn Pot.lay_bare(edit self, broken: [Bond]) {
  if not broken.is_empty() { @memory.note_cut(@tick) }
  for bond in broken {
    @specks[bond.a].lay_bare()
    @specks[bond.b].lay_bare()
  }
}

// Sends the sieve in. From then on no bond forms or breaks.
pub fn Pot.lift(edit self) {
  claim @sieve.is_in_use()

  @sieve.start()
  @web.leave_the_walls()
}

// How much of the protein is in the curd, from 0 to 1.
pub fn Pot.curd_share(self) -> F32 { F32(@protein.in_curd) / F32(@protein.in_milk) }

// Which way the temperature is going.
pub fn Pot.trend(self) -> Trend {
  if @sieve.is_in_use() { :holding } else { @heat.trend() }
}

// How well the web grips the fat, from 0 to 1.
pub fn Pot.grip(self) -> F32 { @beads.sum(bead => bead.grip()) / F32(@beads.size) }

pub fn Pot.has_been_cut(self) -> Bool { @memory.first_cut_at is not none }

// Whether it's too late to promise a set, though one may still come.
pub fn Pot.is_past_knitting(self) -> Bool { @memory.is_past_knitting(@tick) }

// Moves everything on by one tick. `cut` is the one that the knife is making, if it's pressed.
pub fn Pot.step(edit self, cut: Wake? = none) {
  claim @tick == old @tick + 1 and @memory.first_cut_at == old @memory.first_cut_at
  claim @memory.has_been_set == (old @memory.has_been_set or @web.is_set())
  claim if @memory.curdled_since is some(since) {
    since == ((old @memory.curdled_since) else @tick)
  }

  // Until the sieve is in, the temperature follows the dial.
  claim if not @sieve.is_in_use() { @heat.follows(old @heat) }

  // Whatever the spoon has done, each speck that's left clinging is touching its wall.
  claim @touches_where_it_clings()

  // In a gentle current it's no higher or lower than it was, so the web can't creep along a wall.
  spec places = (old @specks).map(speck => speck.body.at)
  claim clinging.have_held_fast(@specks, @web.walls, places, old @web.walls, @flow)

  // Ten times a second, any web that spans the pot is declared set.
  claim if @is_search_tick() { @web.is_set() == @web.is_spanned() }

  // A tick only breaks a bond that it finds overstretched.
  claim every bond in old @web.bonds { @web.bonds.has(bond) or tugging.tug(bond) returned true }

  // Until the sieve is in, it only keeps a bond that it finds isn't.
  claim if not @sieve.is_in_use() {
    every bond in old @web.bonds { not @web.bonds.has(bond) or tugging.tug(bond) returned false }
  }

  // No bond comes back once it has gone, though its specks may join afresh.
  claim every bond in @web.bonds { (old @web.bonds).has(bond) or bond.born == @tick }

  // None forms below 25.
  claim if @heat.degrees() < 25 {
    every bond in @web.bonds { (old @web.bonds).has(bond) }
  }

  // None forms across the cut.
  claim every bond in @web.bonds {
    (old @web.bonds).has(bond) or not knitting.is_across(bond, cut, @points())
  }

  // At 50 the pot is inert, and it stays inert until a live drop lands.
  claim if @heat.degrees() >= 50 {
    @rennet.is_scalded() and if not @sieve.has_drained() { @is_inert() }
  }

  claim if not old @rennet.is_alive() { not @rennet.is_alive() }
  claim if old @is_inert() and @rennet.motes.is_empty() { @is_inert() }
  claim specks.are_only_renneted(@specks, old @specks, not @rennet.motes.is_empty())

  // So no speck's stickiness changes at 50 or more, or in a pot that's left inert.
  claim if @heat.degrees() >= 50 or @is_inert() {
    every index, speck in @specks { identical(speck.stickiness, (old @specks)[index].stickiness) }
  }

  // Once the sieve has drained, the yield is final.
  claim if @sieve.has_drained() { @protein == old @protein and @fat == old @fat }

  before = @specks.map(speck => speck.body.at)
  @tick += 1
  job = job_at(@tick)
  if not @sieve.is_in_use() { @heat.step() }

  // Everything moves.
  @raise_sieve()
  @drift()
  nearby = Bins(@specks.map(speck => speck.body.at))
  overstretched = tugging.pull(@web, edit @specks, @tick)
  @collide(nearby)

  // The web changes, until the sieve is in.
  if not @sieve.is_in_use() {
    @web.tear(overstretched)
    clinging.cling(edit @web, edit @specks, before, @flow)
    @update_grips()
    if job == :knit { @knit(nearby, cut) }
    if job == :search { @search_for_set() }
  }

  // The curd changes, until it has drained.
  if not @sieve.has_drained() {
    if job == :spread_exposure { specks.spread_exposure(@web, edit @specks) }
    if job == :weigh_protein { @weigh_protein() }
    @ripen(nearby)
    @update_holds(nearby)
  }

  if job == :shed_whey { @shed_whey(nearby) }
}

// The slower jobs take turns in this order, so that no tick is much longer than the others. Each
// comes round ten times a second.
type Job = shed_whey | knit | search | spread_exposure | weigh_protein | rest

fn job_at(tick: Int) -> Job { Job.all[tick % Job.all.size] }

// The whey among the curd mostly rises with it. Otherwise its drag would flatten the pieces.
fn Pot.raise_sieve(edit self) {
  before = @sieve.support().floor_y
  @sieve.step()
  rise = vec2(0, (@sieve.support().floor_y - before) * 0.8)
  if rise.y == 0 { return }

  for index, edit speck in @specks {
    if @protein.is_in_curd(index) { speck.body.carry_by(rise) }
  }

  for edit bead in @beads {
    if bead.is_trapped() { bead.body.carry_by(rise) }
  }
}

fn Pot.drift(edit self) {
  claim specks.are_as_sticky(@specks, old @specks)
  claim if @heat.degrees() >= 50 { @rennet.is_scalded() }
  claim if not old @rennet.is_alive() { not @rennet.is_alive() }

  // Uncut curd chokes the currents, and they come back as it shrinks.
  thickness = @specks.sum(speck => speck.curdled * (1 - speck.tightness)) / F32(@specks.size)
  @flow.step(time.seconds(@tick), thickness)
  @rennet.step(edit @flow, @heat.kills_rennet(), edit @rng)
  droplets.step(edit @droplets, @flow)
  for edit speck in @specks { speck.drift(@flow, edit @rng) }
  clearness = @curd_share()
  for edit bead in @beads { bead.drift(@flow, clearness, edit @rng) }
}

// The sieve holds just what the ledgers count as curd, and the rest passes through it.
fn Pot.collide(edit self, nearby: Bins) {
  claim specks.are_as_sticky(@specks, old @specks)

  specks.jostle(edit @specks, nearby)
  fat.jostle(edit @beads)
  under_curd = @sieve.support()
  for index, edit bead in @beads {
    bead.shoulder(edit @specks, nearby, @sieve)
    bead.follow_holder(@specks)
    bowl = if @fat.is_in_curd(index) { under_curd } else { vessel.pot }
    bead.body.at = bowl.confine(bead.body.at, bead.radius)
  }

  for index, edit speck in @specks {
    bowl = if @protein.is_in_curd(index) { under_curd } else { vessel.pot }
    speck.body.at = bowl.confine(speck.body.at, specks.radius)
  }
}

fn Pot.update_grips(edit self) {
  overheat = heat.overheat(@heat.degrees())
  for edit bead in @beads { bead.update_grip(@specks, overheat) }
}

fn Pot.knit(edit self, nearby: Bins, cut: Wake?) {
  proved require not @sieve.is_in_use()
  claim every bond in old @web.bonds { @web.bonds.has(bond) }
  claim if @heat.degrees() < 25 { @web.bonds == old @web.bonds }
  claim @web.walls == old @web.walls
  claim every bond in @web.bonds {
    (old @web.bonds).has(bond)
      or (bond.born == @tick and not knitting.is_across(bond, cut, @points()))
  }

  if @heat.is_too_cool_to_knit() { return }
  knitting.knit(edit @web, @specks, @points(), nearby, cut, @tick, edit @rng)
}

fn Pot.search_for_set(edit self) {
  claim @web.is_set() == @web.is_spanned()
  claim @memory.has_been_set == (old @memory.has_been_set or @web.is_set())

  @web.test_the_set()
  if @web.is_set() { @memory.note_set() }
}

fn Pot.weigh_protein(edit self) {
  claim if @memory.curdled_since is some(since) {
    since == ((old @memory.curdled_since) else @tick)
  }

  Pieces(@web.bonds, @specks).label(edit @specks)
  for speck, is_curd in pieces.find_curd(@specks) {
    @protein.put(speck, if is_curd { :curd } else { :whey })
  }

  @memory.note_curd(@protein, @tick)
}

// Specks turn sticky, curdle and tighten.
fn Pot.ripen(edit self, nearby: Bins) {
  claim if old @touches_where_it_clings() { @touches_where_it_clings() }
  claim @points() == old @points()
  claim every index, speck in @specks { identical(speck.body, (old @specks)[index].body) }
  claim if @heat.degrees() >= 50 and @rennet.motes.is_empty() { @is_inert() }
  claim specks.are_only_renneted(@specks, old @specks, not @rennet.motes.is_empty())

  @rennet.touch(edit @specks, nearby, @heat.kills_rennet())
  (rennet_pace, cooking) = (@heat.rennet_pace(), @cooking())
  for index, edit speck in @specks {
    speck.ripen(@protein.is_in_curd(index), @sieve, rennet_pace, cooking)
  }
}

fn Pot.cooking(self) -> F32 {
  // Heat doesn't dry uncut curd, or curd that's draining.
  claim (result != 0) == (@heat.degrees() > 32 and @has_been_cut() and not @sieve.is_in_use())

  if @has_been_cut() and not @sieve.is_in_use() { @heat.cooking() } else { 0 }
}

// The curd catches beads and loses them, and the ledger follows.
fn Pot.update_holds(edit self, nearby: Bins) {
  for index, edit bead in @beads {
    bead.update_hold(@specks, @protein, nearby, @sieve)
    @fat.put(index, if bead.is_trapped() { :curd } else { :whey })
  }
}

fn Pot.shed_whey(edit self, nearby: Bins) {
  if @sieve.is_in_use() {
    droplets.drain(edit @droplets, @specks, @sieve, edit @rng)
  } else {
    droplets.weep(edit @droplets, @specks, nearby, edit @rng)
  }
}
