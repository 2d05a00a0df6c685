// The cheesemaker's hand, and what the tool in it does to the pot.
import shading { Vec2, vec2 }
import ./pot/pot { Pot }
import ./pot/time { tick_seconds }

pub type Tool = dropper | spoon | knife

// All that anyone can do in the dairy. `watch` gives the cheesemaker the tools, or takes them back.
pub type Act = pick_up(Tool) | move_to(Vec2) | press(Vec2) | release | lift | pour | watch

const ticks_between_drops = 24
const ticks_to_fade = 50

// The blade's heel follows its tip along a stroke, and cuts any bond that has drifted round the
// tip.
const ticks_to_heel = 5

// One straight move of the knife.
pub data Stroke { from: Vec2, to: Vec2, age: u8 = 0 }

pub fn Stroke.freshness(self) -> F32 { 1 - F32(@age) / ticks_to_fade }

// `velocity` is smoothed, since a pointer's moves don't come evenly.
pub type Hand {
  pub readonly tool: Tool = :dropper,
  pub readonly at: Vec2,
  pub readonly velocity: Vec2 = Vec2.zero(),
  pub readonly is_pressed: Bool = false,
  pub readonly strokes: List<Stroke> = [],
  ticks_pressed: Int = 0,
  at_last_tick: Vec2,
}

pub fn Hand.new() -> Hand { Hand { at: vec2(20, -8), at_last_tick: vec2(20, -8) } }

pub fn Hand.pick_up(edit self, tool: Tool) { (@tool, @is_pressed) = (tool, false) }

pub fn Hand.move_to(edit self, at: Vec2) {
  if @is_pressed and @tool == :knife { @strokes.push(Stroke { from: @at, to: at }) }
  @at = at
}

// A finger that lands somewhere new hasn't swept through the pot on its way there.
pub fn Hand.press(edit self, at: Vec2, edit pot: Pot) {
  self = Hand { tool: @tool, strokes: @strokes, at, at_last_tick: at, is_pressed: true }
  if @tool == :dropper { pot.drip(at) }
}

pub fn Hand.release(edit self) { @is_pressed = false }

pub fn Hand.step(edit self, edit pot: Pot) {
  @velocity = @velocity.mix((@at - @at_last_tick) / tick_seconds, 0.25)
  @at_last_tick = @at
  @follow_through(edit pot)
  if not @is_pressed { return }

  @ticks_pressed += 1
  match @tool {
    :dropper => if @ticks_pressed % ticks_between_drops == 0 { pot.drip(@at) }
    :spoon => pot.stir(@at, @velocity)
    :knife => {}
  }
}

fn Hand.follow_through(edit self, edit pot: Pot) {
  for edit stroke in @strokes {
    if stroke.age == 0 or stroke.age == ticks_to_heel { pot.cut(stroke.from, stroke.to) }
    stroke.age += 1
  }

  @strokes.retain(stroke => stroke.age < ticks_to_fade)
}
