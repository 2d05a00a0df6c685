// How sticky specks cling to the pot's walls.
import shading { Vec2, mix }
import ../rules/chain { Wall }
import ../rules/web { Web }
import ./flow { Flow }
import ./specks { Speck }
import ./vessel

// In units a second. It takes a current this fast to drag a clinging speck along its wall. The
// spoon's are faster, but in a firm pot the flame's are under half of it.
const dragging_speed: F32 = 0.5

// A speck that slides along a wall goes as far as the current takes it, but loses this share of any
// other move, so that its bonds and its neighbors can hardly shift it.
const friction: F32 = 0.95

// The speck's center is one radius from that wall, and no higher than the rim. The left wall is at
// 0, and the right is at 66.
pub spec fn touches(speck: Speck, wall: Wall) -> Bool {
  speck.body.at.y >= vessel.rim_y
    and speck.body.at.x == match wall {
      :left => specks.radius
      :right => 66 - specks.radius
    }
}

// Each speck really touches the wall that `walls` gives for it, if any.
pub spec fn touch_their_walls(protein: [Speck], walls: [Wall?]) -> Bool {
  walls.size == protein.size and every index, clung_to in walls {
    if clung_to is some(wall) { touches(protein[index], wall) }
  }
}

// Each speck that clung before and still does is as high as it was, if the current there is gentle.
pub spec fn have_held_fast(
  protein: [Speck],
  walls: [Wall?],
  before: [Vec2],
  walls_before: [Wall?],
  flow: Flow,
) -> Bool {
  every index, at in before {
    is_gentle = flow.velocity_at(at).length() < 0.5
    if is_gentle and walls_before[index] is not none and walls[index] is not none {
      identical(protein[index].body.at.y, at.y)
    }
  }
}

// A speck that's given a wall is near it, and one in the pot that's sticky and slack is given one
// if it's near one. The rim is at -3.5, and a little is allowed for rounding.
spec fn has_fair_wall(speck: Speck, before: Vec2, wall_before: Wall?, wall: Wall?) -> Bool {
  is_in_pot = -3.49 < speck.body.at.y < 40
    and -3.49 < speck.body.was.y < 40
    and (wall_before is none or -3.49 < before.y)
  (x, can_cling) =
    (speck.body.at.x, is_in_pot and speck.stickiness >= 0.5 and speck.tightness <= 0.1)
  (if wall == Wall.left { x < 0.65 })
    and (if wall == Wall.right { x > 65.35 })
    and (if can_cling and (x < 0.63 or x > 65.37) { wall is not none })
}

// A sticky speck that touches a side of the pot clings to it, until it's pulled off, is pushed over
// the rim, or tightens. `before` has the specks' places at the start of the tick.
pub fn cling(edit web: Web, edit protein: List<Speck>, before: [Vec2], flow: Flow) {
  proved require protein.size == web.walls.size == before.size
  claim touch_their_walls(protein, web.walls) and web.bonds == old web.bonds
  claim protein.size == old protein.size and (old web.is_set() or not web.is_set())
  claim if specks.are_in_range(old protein) { specks.are_in_range(protein) }
  claim have_held_fast(protein, web.walls, before, old web.walls, flow)

  // No speck is snatched to a wall from afar, and none that could cling is passed over.
  claim every index, speck in old protein {
    has_fair_wall(speck, before[index], (old web.walls)[index], web.walls[index])
  }

  for index, edit speck in protein {
    invariant every done in 0..index {
      has_fair_wall((old protein)[done], before[done], (old web.walls)[done], web.walls[done])
    }

    invariant every next in index..protein.size { web.walls[next] == (old web.walls)[next] }

    held_y = height_on_wall(speck, before[index], web.walls[index] is not none, flow)
    wall = if held_y >= vessel.rim_y { wall_touched_by(speck) } else { none }
    web.cling(index, wall)
    if wall is none { continue }
    speck.body.at.x = if wall == Wall.left { specks.radius } else { vessel.width - specks.radius }
    speck.body.at.y = held_y
  }
}

// How high a speck would be if it clung now. One that's clinging already holds fast where it was
// `before`, if the current is gentle. Any other slides.
fn height_on_wall(speck: Speck, before: Vec2, is_clinging: Bool, flow: Flow) -> F32 {
  holds_fast = is_clinging and flow.velocity_at(before).length() < dragging_speed
  if holds_fast { before.y } else { mix(speck.body.at.y, speck.body.was.y, friction) }
}

fn wall_touched_by(speck: Speck) -> Wall? {
  if speck.stickiness < 0.5 or speck.tightness > 0.1 { return none }
  if speck.body.at.x < specks.radius * 2 { return Wall.left }
  if speck.body.at.x > vessel.width - specks.radius * 2 { return Wall.right }
  none
}
