import shading { vec2 }
import ./dairy { Dairy }
import ./hand { Stroke, Tool }
import ./handling { run_ticks }

type Finger = thumb | index | middle
type Gesture = land(Finger) | slide(Finger) | raise(Finger) | pick_up_knife | watch

// No two gestures are at the same place, so a stroke's ends say which fingers made it.
test "whatever three fingers do, each stroke is one move of one that's down" (
  gestures: List<Gesture>,
) {
  var pointers = Pointers(), dairy = Dairy(1)
  var down = Map<Finger, Vec2>(), moves = List<Stroke>()
  dairy.perform(:pick_up(:knife))
  for k, gesture in gestures {
    at = vec2(F32(k), 10)
    act: Act? = match gesture {
      :land(finger) => {
        down[finger] = at
        pointers.hear(Int(finger), :down(at))
      }
      :slide(finger) => {
        if edit down.get(finger) is some(place) {
          moves.push(Stroke { from: replace(edit place, at), to: at })
        }

        pointers.hear(Int(finger), :moved(at))
      }
      :raise(finger) => {
        _ = down.swap_remove(finger)
        pointers.hear(Int(finger), :up)
      }
      :pick_up_knife => Act.pick_up(:knife)
      :watch => Act.watch
    }

    if act is some(heard) { dairy.perform(heard) }
  }

  expect dairy.hand.strokes.all(stroke => moves.has(stroke))
}

// A dairy that's worked by pointers, as the page's is.
data Screen { dairy: Dairy, pointers: Pointers = Pointers() }

fn Screen.hear(edit self, finger: Finger, touch: Touch, ticks: Int = 1) {
  if @pointers.hear(Int(finger), touch) is some(act) { @dairy.perform(act) }
  run_ticks(edit @dairy, ticks)
}

fn set_pot_and_knife() -> Screen {
  var dairy = Dairy(2)
  handling.drip_across(edit dairy)
  dairy.perform(:pick_up(:knife))
  run_ticks(edit dairy, 1500)
  expect dairy.pot.web.is_set()
  Screen { dairy }
}

test "a palm that comes and goes during a cut changes nothing" {
  set_time_limit(3m)
  var alone = set_pot_and_knife()
  alone.hear(:index, :down(vec2(20, -5)))
  alone.hear(:index, :moved(vec2(20, 10)))
  var palmed = copy alone
  for touch in [Touch.down(vec2(50, 10)), :moved(vec2(45, 25)), :up] {
    palmed.hear(:thumb, touch)
    alone.dairy.step()
  }

  for touch in [Touch.moved(vec2(20, 35)), :up] {
    alone.hear(:index, touch)
    palmed.hear(:index, touch)
  }

  is_the_same = palmed.dairy.pot.web.bonds == alone.dairy.pot.web.bonds
  expect is_the_same and not palmed.dairy.pot.web.is_set()
}

test "a second finger spends no drop until it comes down afresh" {
  var screen = Screen { dairy: Dairy(1) }
  screen.hear(:index, :down(vec2(20, -6)))
  screen.hear(:thumb, :down(vec2(50, -6)))
  expect screen.dairy.pot.rennet.drops_left == 11

  screen.hear(:index, :up)
  screen.hear(:thumb, :moved(vec2(40, -6)), ticks: 60)
  screen.hear(:thumb, :up)
  expect screen.dairy.pot.rennet.drops_left == 11

  screen.hear(:thumb, :down(vec2(40, -6)))
  expect screen.dairy.pot.rennet.drops_left == 10
}

test "a pointer that comes down twice cuts nothing between the two places" {
  set_time_limit(3m)
  var screen = set_pot_and_knife()
  screen.hear(:index, :down(vec2(5, 16)))
  screen.hear(:index, :down(vec2(61, 16)), ticks: 10)
  expect screen.dairy.hand.is_pressed and screen.dairy.hand.at == vec2(61, 16)
  expect not screen.dairy.pot.specks.any(speck => speck.is_on_cut() and 8 < speck.body.at.x < 58)
}

type Motion = lands | slides | rises

// Each finger's touch goes to one dairy. The other is spared those of a finger that came down while
// another had the tool.
test "whatever three fingers do, one that comes down late might as well not be there" (
  touches: List<(Finger, Motion)>,
  tool: Tool,
) {
  var crowded = Screen { dairy: Dairy(1) }, holder: Finger? = none
  crowded.dairy.perform(:pick_up(tool))
  var spared = copy crowded.dairy
  for k, (finger, motion) in touches {
    at = vec2(F32(k), 10)
    (touch, act): (Touch, Act) = match motion {
      :lands => (:down(at), :press(at))
      :slides => (:moved(at), :move_to(at))
      :rises => (:up, :release)
    }

    crowded.hear(finger, touch, ticks: 0)
    if holder is none and motion == :lands { holder = finger }
    if holder == finger { spared.perform(act) }
    if holder == finger and motion == :rises { holder = none }

    (hand, rennet) = (crowded.dairy.hand, crowded.dairy.pot.rennet)
    expect hand.strokes == spared.hand.strokes and rennet.drops == spared.pot.rennet.drops
    expect hand.is_pressed == (holder is not none)
    if hand.is_pressed { expect hand.at == spared.hand.at }
  }
}
