// Helpers for tests that set the bonds that a drag breaks beside the path that it took. The
// geometry is in floats, and shares nothing with the knife's own.
import shading { Vec2 }
import ./dairy { Dairy }
import ./pot/pot { Pot }
import ./rules/chain { Bond }

// Places are rounded to a thousandth, so a line that passes this close to an end may go either way.
const doubt: F32 = 0.005

data Line { from: Vec2, to: Vec2 }

fn Line.distance_to(self, at: Vec2) -> F32 {
  span = @to - @from
  along = (at - @from).dot(span) / max(span.length_squared(), 1e-9)
  (@from + span * along.clamp(0, 1) - at).length()
}

type Meeting = clear | grazed | crossed

fn Line.meets(self, other: Line) -> Meeting {
  gap = min(
    min(@distance_to(other.from), @distance_to(other.to)),
    min(other.distance_to(@from), other.distance_to(@to)),
  )
  if gap < doubt { return :grazed }

  (mine, theirs, between) = (@to - @from, other.to - other.from, other.from - @from)
  (along_mine, along_theirs) =
    (between.cross(theirs) / mine.cross(theirs), between.cross(mine) / mine.cross(theirs))
  if 0 < along_mine < 1 and 0 < along_theirs < 1 { :crossed } else { :clear }
}

// Whether this line goes over a place as it moves to where it is `later`. If it does, the ground
// that it has covered goes once round that place.
fn Line.goes_over(self, at: Vec2, later: Line) -> Meeting {
  corners = [@from, @to, later.to, later.from]
  var turn: F32 = 0
  for k, from in corners {
    to = corners[(k + 1) % 4]
    if Line { from, to }.distance_to(at) < doubt { return :grazed }
    turn += (from - at).cross(to - at).atan2((from - at).dot(to - at))
  }

  if turn.abs() > 3 { :crossed } else { :clear }
}

fn line_of(bond: Bond, pot: Pot) -> Line {
  Line { from: pot.specks[bond.a].body.at, to: pot.specks[bond.b].body.at }
}

fn places_in(pot: Pot) -> List<Vec2> { pot.specks.map(speck => speck.body.at) }

// Where the pressed tip and the specks were at some moment.
data Snapshot { tip: Vec2, specks: List<Vec2> }

fn Snapshot.line_of(self, bond: Bond) -> Line {
  Line { from: @specks[bond.a], to: @specks[bond.b] }
}

// Whether the tip has gone between a bond's specks in these moments, and hasn't come back between
// them. From each moment to the next, either the tip moves or the specks do.
fn lies_across(bond: Bond, moments: [Snapshot]) -> Meeting {
  var passes = 0
  for k in 1..moments.size {
    (earlier, later) = (moments[k - 1], moments[k])
    meeting = if earlier.tip == later.tip {
      earlier.line_of(bond).goes_over(later.tip, later.line_of(bond))
    } else {
      Line { from: earlier.tip, to: later.tip }.meets(later.line_of(bond))
    }

    if meeting == :grazed { return :grazed }
    if meeting == :crossed { passes += 1 }
  }

  if passes % 2 == 1 { :crossed } else { :clear }
}

// `path` has each line that the pressed knife has moved along since the last tick. `by_tip` counts
// the bonds that it has crossed, `by_drift` those that went over the tip by their own motion, and
// `formed` those that formed while it was pressed.
pub type Drag {
  pub readonly dairy: Dairy,
  pub readonly by_tip: Int = 0,
  pub readonly by_drift: Int = 0,
  pub readonly formed: Int = 0,
  pressed_at: Vec2? = none,
  since_press: List<Snapshot> = [],
  path: List<Line> = [],
}

pub fn Drag.new(take dairy: Dairy) -> Drag {
  dairy.perform(:pick_up(:knife))
  Drag { dairy }
}

pub fn Drag.press(edit self, at: Vec2) {
  @dairy.perform(:press(at))
  @pressed_at = at
  @since_press = [Snapshot { tip: at, specks: places_in(@dairy.pot) }]
}

pub fn Drag.move_to(edit self, to: Vec2) {
  @dairy.perform(:move_to(to))
  from = @pressed_at else return
  @path.push(Line { from, to })
  @pressed_at = to
  @since_press.push(Snapshot { tip: to, specks: places_in(@dairy.pot) })
}

pub fn Drag.release(edit self) {
  @dairy.perform(:release)
  @pressed_at = none
}

// Takes one tick, and checks what became of every bond.
pub fn Drag.step(edit self) {
  before = copy @dairy.pot
  @dairy.step()
  @check_breaks(before)
  @path.clear()
  held_at = @pressed_at else return
  @since_press.push(Snapshot { tip: held_at, specks: places_in(@dairy.pot) })
  for bond in @dairy.pot.web.bonds.filter(bond => bond.born == @dairy.pot.tick) {
    expect lies_across(bond, @since_press) != :crossed
    @formed += 1
  }
}

fn Drag.check_breaks(edit self, before: Pot) {
  kept = Set.of(@dairy.pot.web.bonds)
  var met = Set<Int>()
  for bond in before.web.bonds {
    line = line_of(bond, before)
    drift = @pressed_at.map(at => line.goes_over(at, line_of(bond, @dairy.pot))) else :clear
    if drift == :clear and @path.all(stroke => stroke.meets(line) == :clear) {
      // The knife didn't touch it, so it can only have torn.
      expect kept.has(bond) or (line.to - line.from).length() > F32(bond.length) / 1000 + 0.2
      continue
    }

    for speck in [bond.a, bond.b] { met.add(speck) }
    if @path.any(stroke => stroke.meets(line) == :crossed) {
      expect not kept.has(bond)
      @by_tip += 1
    } else if drift == :crossed {
      expect not kept.has(bond)
      @by_drift += 1
    }
  }

  // A tear leaves no cut face, so this tells a stretched bond that tore from one that was cut.
  for k, speck in @dairy.pot.specks {
    expect speck.is_on_cut() == before.specks[k].is_on_cut() or met.has(k)
  }
}
