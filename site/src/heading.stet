// Leaves each of the notebook's headings up for long enough to read.
import ./dairy { Dairy }
import ./pot/pot { Pot }
import ./pot/time
import ./report { Report, Stage }

const ticks_to_read = 2 * time.ticks_per_second

// `report` is the latest that the heading fitted, and gives its words and its advice. It appeared
// at the tick `since`, of the pot that has this seed.
pub type Heading { pub readonly report: Report, since: Int, seed: Int }

pub fn Heading.new(dairy: Dairy) -> Heading {
  Heading { report: Report(dairy.pot), since: dairy.pot.tick, seed: dairy.seed }
}

// This is for each frame, and not each tick, so that the two seconds begin when a heading is seen.
pub fn Heading.follow(edit self, dairy: Dairy) {
  fitting = Heading(dairy)
  if fitting.seed != @seed {
    self = fitting
  } else if fitting.report.stage == @report.stage {
    @report = fitting.report
  } else if fitting.since - @since >= ticks_to_read or not may_linger(@report.stage, dairy.pot) {
    self = fitting
  }
}

// Whether a heading that no longer fits may be left up. News of a new set can wait, but the pot is
// never called set without a web, and nobody is told to wait for one that's in pieces.
fn may_linger(stage: Stage, pot: Pot) -> Bool {
  if pot.sieve.is_in_use() { return false }
  match stage {
    :soft_set | :firm_set | :partly_cut => pot.web.is_set()
    :sticky | :knitting => pot.web.is_set() or not pot.is_past_knitting()
    else => true
  }
}
