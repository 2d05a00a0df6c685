// The whole world: a pot, a hand that works on it, and the cheeses that have been made.
import shading { Vec2 }
import ./cheese { Cheese }
import ./hand { Hand, Tool }
import ./pot/pot { Pot }

// All that anyone can do in the dairy.
pub type Act = pick_up(Tool) | move_to(Vec2) | press(Vec2) | release | lift | pour

pub type Dairy {
  pub readonly pot: Pot,
  pub readonly hand: Hand = Hand(),
  pub readonly made: List<Cheese> = [],
  seed: Int,
}

pub fn Dairy.new(seed: Int) -> Dairy { Dairy { pot: Pot(seed), seed } }

pub fn Dairy.perform(edit self, act: Act) {
  match act {
    :pick_up(tool) => @hand.pick_up(tool)
    :move_to(at) => @hand.move_to(at)
    :press(at) => @hand.press(at, edit @pot)
    :release => @hand.release()
    :lift => @pot.lift()
    :pour => @pour()
  }
}

// A cheese stays in the sieve until fresh milk is poured.
pub fn Dairy.on_shelf(self) -> [Cheese] {
  if @pot.sieve.has_drained() { @made[..@made.size - 1] } else { @made[..] }
}

fn Dairy.pour(edit self) {
  @seed += 1
  (@pot, @hand) = (Pot(@seed), Hand())
}

pub fn Dairy.step(edit self) {
  @hand.step(edit @pot)
  was_weighed = @pot.sieve.has_drained()
  @pot.step()
  if @pot.sieve.has_drained() and not was_weighed { @made.push(cheese.weigh(@pot)) }
}
