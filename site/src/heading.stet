// Leaves each of the notebook's headings up for long enough to read.
import ./dairy { Dairy }
import ./pot/time
import ./report { Report }

const ticks_to_read = 2 * time.ticks_per_second

// `report` is the latest that the heading fitted, and gives its words and its advice. It appeared
// at the tick `since`, of the pot that has this seed.
pub type Heading { pub readonly report: Report, since: Int, seed: Int }

pub fn Heading.new(dairy: Dairy) -> Heading {
  Heading { report: Report(dairy.pot), since: dairy.pot.tick, seed: dairy.seed }
}

// This is for each frame, and not each tick, so that the two seconds begin when a heading is seen.
pub fn Heading.follow(edit self, dairy: Dairy) {
  fitting = Heading(dairy)
  if fitting.seed != @seed {
    self = fitting
  } else if fitting.report.stage == @report.stage {
    @report = fitting.report
  } else if fitting.since - @since >= ticks_to_read or dairy.pot.sieve.is_in_use() {
    self = fitting
  }
}
