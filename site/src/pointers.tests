import shading { vec2 }
import ./dairy { Dairy }
import ./hand { Stroke }

type Finger = thumb | index | middle
type Gesture = land(Finger) | slide(Finger) | raise(Finger) | pick_up_knife | watch

// No two gestures are at the same place, so a stroke's ends say which fingers made it.
test "whatever three fingers do, each stroke is one move of one that's down" (
  gestures: List<Gesture>,
) {
  var pointers = Pointers(), dairy = Dairy(1)
  var down = Map<Finger, Vec2>(), moves = List<Stroke>()
  dairy.perform(:pick_up(:knife))
  for k, gesture in gestures {
    at = vec2(F32(k), 10)
    act: Act? = match gesture {
      :land(finger) => {
        down[finger] = at
        pointers.hear(Int(finger), :down(at))
      }
      :slide(finger) => {
        if edit down.get(finger) is some(place) {
          moves.push(Stroke { from: replace(edit place, at), to: at })
        }

        pointers.hear(Int(finger), :moved(at))
      }
      :raise(finger) => {
        _ = down.swap_remove(finger)
        pointers.hear(Int(finger), :up)
      }
      :pick_up_knife => Act.pick_up(:knife)
      :watch => Act.watch
    }

    if act is some(heard) { dairy.perform(heard) }
  }

  expect dairy.hand.strokes.all(stroke => moves.has(stroke))
}
