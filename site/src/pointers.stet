// Turns what the mouse and the fingers do into acts. The first to come down keeps the tool, so
// that a stray palm does no harm.
import shading { Vec2 }
import ./hand { Act }

pub type Touch = down(Vec2) | moved(Vec2) | up

// `pressing` is the id of the pointer that has the tool.
pub type Pointers { pressing: Int? = none }

pub fn Pointers.new() -> Pointers { Pointers {} }

pub fn Pointers.is_tool_held(self) -> Bool { @pressing is not none }

// Whether another pointer than the one with this id has the tool.
pub fn Pointers.is_kept_from(self, id: Int) -> Bool { @pressing is some(holder) and holder != id }

// What the hand should do, if anything, when the pointer with this id does something.
pub fn Pointers.hear(edit self, id: Int, touch: Touch) -> Act? {
  // While one pointer has the tool, no other can take it, move it or let it go.
  spec is_ignored = old @pressing is some(holder) and holder != id
  claim if is_ignored { result is none and @pressing == old @pressing }

  // A pointer gets the tool only by a press, and keeps it until it's lifted. If it comes down again
  // meanwhile, that's another press.
  claim if not is_ignored {
    match touch {
      :down(at) => identical(result, some(Act.press(at))) and @pressing == id
      :moved(at) => identical(result, some(Act.move_to(at))) and @pressing == old @pressing
      :up => @pressing is none
        and if old @pressing is none { result is none } else { result == Act.release }
    }
  }

  if @is_kept_from(id) { return none }
  match touch {
    :down(at) => {
      @pressing = id
      Act.press(at)
    }
    :moved(at) => Act.move_to(at)
    :up => @pressing.take().map(_ => Act.release)
  }
}
