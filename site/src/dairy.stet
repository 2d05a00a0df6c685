// The whole world: a pot, a hand that works on it, and the cheeses that have been made.
import ./cheese { Cheese }
import ./hand { Act, Hand, Stroke }
import ./maker { Maker }
import ./pot/heat
import ./pot/knitting
import ./pot/pot { Pot }
import ./pot/tugging

// `maker` is none while a visitor has the tools. Each new pot has the next `seed`.
pub type Dairy {
  pub readonly pot: Pot,
  pub readonly hand: Hand = Hand(),
  pub readonly made: List<Cheese> = [],
  pub readonly maker: Maker? = none,
  pub readonly seed: Int,
}
  // Whenever the pot can be drawn, each speck that clings to a wall is touching it.
  claim @pot.touches_where_it_clings()
  // The cut that's being made keeps up with the specks.
  claim if @hand.wake is some(cut) { cut.specks == @pot.points() }

pub fn Dairy.new(seed: Int) -> Dairy { Dairy { pot: Pot(seed), seed } }

// A visitor's act. Any deliberate one takes the tools from the cheesemaker.
pub fn Dairy.perform(edit self, act: Act) {
  // Fresh milk and Watch bring a new pot, except that Watch only stops her if she's at work.
  spec brings_milk = act is :pour or (act is :watch and old @maker is none)
  claim if brings_milk { @pot.is_fresh() }
  claim (@seed != old @seed) == brings_milk and @seed >= old @seed

  // No other act changes a bond, or what the pot remembers. The knife cuts as the ticks go by.
  claim if not brings_milk {
    @pot.web.bonds == old @pot.web.bonds
      and @pot.memory == old @pot.memory
      and @pot.tick == old @pot.tick
  }

  claim if not brings_milk {
    @pot.sieve.is_in_use() == (act is :lift or old @pot.sieve.is_in_use())
  }

  // A stroke is made just when the visitor moves a knife that she's pressing. It runs from where
  // her hand was to where it is now, so that a drag's strokes join up.
  claim if brings_milk {
    @hand.strokes.is_empty()
  } else if act is :move_to(to) and old @maker is none and old @hand.is_cutting() {
    identical(@hand.strokes, old @hand.strokes + [Stroke { from: old @hand.at, to }])
  } else {
    identical(@hand.strokes, old @hand.strokes)
  }

  // The hand goes where she presses or moves, and stays pressed until she lets go or changes tools.
  claim match act {
    :press(at) => identical(@hand.at, at) and @hand.is_pressed and @hand.tool == old @hand.tool
    :move_to(at) => @maker is not none
      or (identical(@hand.at, at)
        and @hand.is_pressed == old @hand.is_pressed
        and @hand.tool == old @hand.tool)
    :release => @maker is not none or not @hand.is_pressed
    :pick_up(tool) => @hand.tool == tool and not @hand.is_pressed
    :turn_dial(_) | :warmer | :cooler => old @maker is not none or identical(@hand, old @hand)
    :lift => identical(@hand.at, old @hand.at)
    :pour | :watch => not @hand.is_pressed
  }

  // Turning the dial takes over from the cheesemaker, until the sieve is in. Then it does nothing.
  spec is_disabled = act.turns_dial() and old @pot.sieve.is_in_use()
  claim if is_disabled { identical(self, old self) } else if act.turns_dial() { @maker is none }

  // The dial goes where it's turned, short of its ends, and no act moves the temperature at once.
  claim if not brings_milk and not is_disabled {
    @pot.heat.steps == old @pot.heat.steps
      and @pot.heat.dial == match act {
        :turn_dial(to) => to
        :warmer => min(old @pot.heat.dial + 1, 60)
        :cooler => max(old @pot.heat.dial - 1, 20)
        else => old @pot.heat.dial
      }
  }

  if act.turns_dial() and @pot.sieve.is_in_use() { return }
  if @maker is not none {
    if act is :move_to(_) | :release { return }
    @maker = none
    @hand.release()
    if act == :watch { return }
  }

  @carry_out(act)
}

fn Dairy.carry_out(edit self, act: Act) {
  match act {
    :pick_up(tool) => @hand.pick_up(tool)
    :move_to(at) => @hand.move_to(at)
    :press(at) => @hand.press(at, edit @pot)
    :release => @hand.release()
    :turn_dial(to) => @pot.turn_dial(to)
    :warmer => @pot.turn_dial(min(@pot.heat.dial + 1, heat.highest))
    :cooler => @pot.turn_dial(max(@pot.heat.dial - 1, heat.lowest))
    :lift => @pot.lift()
    :pour => @pour(is_for_maker: @maker is not none)
    :watch => @pour(is_for_maker: true)
  }
}

// A cheese stays in the sieve until fresh milk is poured.
pub fn Dairy.on_shelf(self) -> [Cheese] {
  if @pot.sieve.has_drained() { @made[..@made.size - 1] } else { @made[..] }
}

fn Dairy.pour(edit self, is_for_maker: Bool) {
  @seed += 1
  (@pot, @hand) = (Pot(@seed), Hand())
  @maker = if is_for_maker { Maker(@made.size) } else { none }
}

pub fn Dairy.step(edit self) {
  // The pot moves on by one tick, unless the cheesemaker pours fresh milk.
  claim if @seed == old @seed {
    @pot.tick == old @pot.tick + 1
  } else {
    old @maker is not none and @pot.tick == 1
  }

  claim if @pot.is_search_tick() { @pot.web.is_set() == @pot.web.is_spanned() }

  // Whoever has the tools, a bond only goes if the knife crosses it or it's overstretched.
  claim if @seed == old @seed {
    every bond in old @pot.web.bonds {
      @pot.web.bonds.has(bond)
        or @hand.has_crossed(bond, old @pot.points(), @pot.points())
        or tugging.tug(bond) returned true
    }
  }

  // A tick leaves no move waiting to be cut. After that, a knife that's been let go breaks nothing.
  claim every stroke in @hand.strokes { stroke.age > 0 }
  claim if old @maker is none
      and not old @hand.is_cutting()
      and (every stroke in old @hand.strokes { stroke.age > 0 }) {
    every bond in old @pot.web.bonds { @pot.web.bonds.has(bond) or tugging.tug(bond) returned true }
  }

  // None that it crosses is left, until the sieve is in.
  claim if @seed == old @seed and not @pot.sieve.is_in_use() {
    every bond in old @pot.web.bonds {
      not (@pot.web.bonds.has(bond) and @hand.has_crossed(bond, old @pot.points(), @pot.points()))
    }
  }

  // No bond forms across the cut while it's being made.
  claim every bond in @pot.web.bonds {
    if bond.born == @pot.tick { not knitting.is_across(bond, @hand.wake, @pot.points()) }
  }

  if edit @maker is some(her) and her.step(@pot, @hand.at) is some(act) { @carry_out(act) }
  (was_weighed, before) = (@pot.sieve.has_drained(), @pot.points())
  @hand.step(edit @pot)
  @pot.step(cut: @hand.wake)
  @hand.meet_drift(edit @pot, before)
  if @pot.sieve.has_drained() and not was_weighed { @made.push(cheese.weigh(@pot)) }
}
