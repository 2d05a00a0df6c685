// The cheesemaker's hand, and what the tool in it does to the pot.
import shading { Vec2, vec2 }
import ./pot/heat { Degrees }
import ./pot/knitting { is_across }
import ./pot/pot { Pot, drifts_over, is_in_path }
import ./pot/time { tick_seconds }
import ./pot/vessel
import ./rules/chain { Bond }
import ./rules/crossing { Point }
import ./rules/wake { Wake }

pub type Tool = dropper | spoon | knife

// All that anyone can do in the dairy. `watch` gives the cheesemaker the tools, or takes them back.
// `warmer` and `cooler` turn the dial by one degree.
pub type Act =
  | pick_up(Tool)
  | move_to(Vec2)
  | press(Vec2)
  | release
  | turn_dial(Degrees)
  | warmer
  | cooler
  | lift
  | pour
  | watch

pub fn Act.turns_dial(self) -> Bool { self is :turn_dial(_) | :warmer | :cooler }

const ticks_between_drops = 24
const ticks_to_fade = 50

// One straight move of the knife.
pub data Stroke { from: Vec2, to: Vec2, age: u8 = 0 }

pub fn Stroke.freshness(self) -> F32 { 1 - F32(@age) / ticks_to_fade }

// At the next tick, the tip cuts along each new stroke. The older ones are only kept to be drawn.
pub spec fn will_cut(strokes: [Stroke], bond: Bond, specks: [Point]) -> Bool {
  any stroke in strokes {
    stroke.age == 0 and is_in_path(bond, stroke.from, stroke.to, specks)
  }
}

// The same, of the tick that has just been taken.
spec fn has_just_cut(strokes: [Stroke], bond: Bond, specks: [Point]) -> Bool {
  any stroke in strokes {
    stroke.age == 1 and is_in_path(bond, stroke.from, stroke.to, specks)
  }
}

// `left` has the pot's bonds, less those that these strokes cut. They cut none in the sieve.
pub spec fn is_cut_along(strokes: [Stroke], pot: Pot, left: [Bond]) -> Bool {
  (every bond in left { pot.web.bonds.has(bond) }) and every bond in pot.web.bonds {
    left.has(bond) == (pot.sieve.is_in_use() or not will_cut(strokes, bond, pot.points()))
  }
}

// Each stroke stays where it was made, and grows a tick older until it has faded.
pub spec fn aged(strokes: [Stroke]) -> [Stroke] {
  strokes
    .map(stroke => Stroke { ..stroke, age: stroke.age +% 1 })
    .filter(stroke => stroke.age < ticks_to_fade)
}

// `velocity` is smoothed, since a pointer's moves don't come evenly. `wake` is the cut that's being
// made.
pub type Hand {
  pub readonly tool: Tool = :dropper,
  pub readonly at: Vec2,
  pub readonly velocity: Vec2 = Vec2.zero(),
  pub readonly is_pressed: Bool = false,
  pub readonly strokes: List<Stroke> = [],
  pub readonly wake: Wake? = none,
  ticks_pressed: Int = 0,
  at_last_tick: Vec2,
}
  // The wake lasts for just as long as the knife is pressed, and ends at its tip.
  claim if @wake is some(cut) {
    @is_cutting() and cut.tip == vessel.to_point(@at)
  } else {
    not @is_cutting()
  }
  claim every stroke in @strokes { stroke.age < ticks_to_fade }
  // Only a move makes a stroke, so a press somewhere new cuts nothing on its way there.
  claim every pub method except [move_to, step] { identical(@strokes, old @strokes) }

pub fn Hand.new() -> Hand { Hand { at: vec2(20, -8), at_last_tick: vec2(20, -8) } }

pub spec fn Hand.is_cutting(self) -> Bool { @is_pressed and @tool == :knife }

// In the tick that took the specks from `before` to `after`, the knife went through this bond, or
// the bond went over its tip.
pub spec fn Hand.has_crossed(self, bond: Bond, before: [Point], after: [Point]) -> Bool {
  has_just_cut(@strokes, bond, before) or (@is_cutting() and drifts_over(bond, @at, before, after))
}

pub fn Hand.pick_up(edit self, tool: Tool) { (@tool, @is_pressed, @wake) = (tool, false, none) }

pub fn Hand.move_to(edit self, at: Vec2) {
  spec added = if old @is_cutting() { [Stroke { from: old @at, to: at }] } else { [] }
  claim identical(@strokes, old @strokes + added) and identical(@at, at)

  if @is_pressed and @tool == :knife { @strokes.push(Stroke { from: @at, to: at }) }
  if edit @wake is some(cut) { cut.move_tip(vessel.to_point(at)) }
  @at = at
}

// A finger that lands somewhere new hasn't swept through the pot on its way there.
pub fn Hand.press(edit self, at: Vec2, edit pot: Pot) {
  cut = if @tool == :knife { some(Wake(vessel.to_point(at), pot.points())) } else { none }
  self = Hand { tool: @tool, strokes: @strokes, at, at_last_tick: at, is_pressed: true, wake: cut }
  if @tool == :dropper { pot.drip(at) }
}

pub fn Hand.release(edit self) { (@is_pressed, @wake) = (false, none) }

pub fn Hand.step(edit self, edit pot: Pot) {
  claim pot.tick == old pot.tick and pot.sieve.is_in_use() == old pot.sieve.is_in_use()

  // Until the sieve is in, the bonds that break are just those that the tip crosses.
  claim is_cut_along(old @strokes, old pot, pot.web.bonds)
  claim identical(@strokes, aged(old @strokes)) and every stroke in @strokes { stroke.age > 0 }

  @velocity = @velocity.mix((@at - @at_last_tick) / tick_seconds, 0.25)
  @at_last_tick = @at
  @follow_through(edit pot)
  if not @is_pressed { return }

  @ticks_pressed += 1
  match @tool {
    :dropper => if @ticks_pressed % ticks_between_drops == 0 { pot.drip(@at) }
    :spoon => pot.stir(@at, @velocity)
    :knife => {}
  }
}

// The specks have just moved on from these points, and may have carried bonds over the knife's tip.
pub fn Hand.meet_drift(edit self, edit pot: Pot, before: [Point]) {
  proved require before.size == pot.specks.size
  claim pot.tick == old pot.tick and pot.points() == old pot.points()
  claim pot.web.is_set() == (old pot.web.is_set() and pot.web.is_spanned())
  claim if pot.web.is_spanned() { old pot.web.is_spanned() }
  claim every bond in pot.web.bonds { (old pot.web.bonds).has(bond) }
  claim every bond in old pot.web.bonds {
    pot.web.bonds.has(bond)
      == (pot.sieve.is_in_use()
        or bond.born == pot.tick
        or not (@is_cutting() and drifts_over(bond, @at, before, pot.points())))
  }

  claim every bond in pot.web.bonds {
    is_across(bond, @wake, pot.points()) == is_across(bond, old @wake, pot.points())
  }

  if @is_pressed and @tool == :knife { pot.cut_passing(@at, before) }
  if edit @wake is some(cut) { cut.move_specks(pot.points()) }
}

fn Hand.follow_through(edit self, edit pot: Pot) {
  claim is_cut_along(old @strokes, old pot, pot.web.bonds)
  claim identical(@strokes, aged(old @strokes))

  for done, stroke in @strokes {
    // A stroke moves no speck, so it doesn't matter which is cut along first.
    invariant is_cut_along(@strokes[..done], old pot, pot.web.bonds)

    if stroke.age == 0 { pot.cut(stroke.from, stroke.to) }
  }

  @strokes = @strokes.map(stroke => Stroke { ..stroke, age: stroke.age + 1 })
  @strokes.retain(stroke => stroke.age < ticks_to_fade)
}
