// The whole world: a pot, and a hand that works on it.
import shading { Vec2 }
import ./hand { Hand, Tool }
import ./pot/pot { Pot }

// All that anyone can do in the dairy.
pub type Act = pick_up(Tool) | move_to(Vec2) | press(Vec2) | release | lift

pub type Dairy { pub readonly pot: Pot, pub readonly hand: Hand = Hand() }

pub fn Dairy.new(seed: Int) -> Dairy { Dairy { pot: Pot(seed) } }

pub fn Dairy.perform(edit self, act: Act) {
  match act {
    :pick_up(tool) => @hand.pick_up(tool)
    :move_to(at) => @hand.move_to(at)
    :press(at) => @hand.press(at, edit @pot)
    :release => @hand.release()
    :lift => @pot.lift()
  }
}

pub fn Dairy.step(edit self) {
  @hand.step(edit @pot)
  @pot.step()
}
