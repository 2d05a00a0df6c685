// Leaves each of the notebook's headings up for long enough to read.
import ./dairy { Dairy }
import ./pot/clinging
import ./pot/pot { Pot }
import ./pot/time
import ./report { Report, Stage }
import ./rules/chain

const ticks_to_read = 2 * time.ticks_per_second

// `report` is the latest that the heading fitted, and gives its words and its advice. It appeared
// at the tick `since`, of the pot that has this seed.
pub type Heading { pub readonly report: Report, since: Int, seed: Int }

pub fn Heading.new(dairy: Dairy) -> Heading {
  Heading { report: Report(dairy.pot), since: dairy.pot.tick, seed: dairy.seed }
}

// This is for each frame, and not each tick, so that the two seconds begin when a heading is seen.
// It returns the report that fits the pot now, whether or not that's the one shown.
pub fn Heading.follow(edit self, dairy: Dairy) -> Report {
  spec pot = dairy.pot
  spec now = Report(pot)
  spec was = old @report.stage
  spec is_past =
    pot.memory.has_been_set or (pot.memory.curdled_since is some(then) and pot.tick - then >= 600)

  claim result == now

  // Another heading appears just when the two seconds are over, or there's a reason not to wait.
  spec cannot_wait = pot.sieve.is_in_use()
    or (was is :soft_set | :firm_set | :partly_cut and not pot.web.is_set())
    or (was is :sticky | :knitting and is_past and not pot.web.is_set())
  spec appears =
    dairy.seed != old @seed or (now.stage != was and (pot.tick - old @since >= 120 or cannot_wait))

  // Only that starts the two seconds. A heading that's just left up keeps its advice.
  claim @seed == dairy.seed and @since == if appears { pot.tick } else { old @since }
  claim @report == if appears or now.stage == was { now } else { old @report }

  // What's shown is out of date only within two seconds of its appearing, and in its own pot.
  claim @report == now or (pot.tick - @since < 120 and dairy.seed == old @seed)

  // The pot is never headed as set unless a chain of bonds reaches from wall to wall just now.
  claim if @report.stage is :soft_set | :firm_set | :partly_cut {
    pot.web.span is some(specks)
      and chain.spans(specks, pot.web.bonds, pot.web.walls)
      and clinging.touches(pot.specks[specks[0]], :right)
      and clinging.touches(pot.specks[specks[specks.size - 1]], :left)
  }

  // Nobody is told to wait for a pot that's past knitting, unless it's set and the news is late.
  claim if is_past and @report.stage is :sticky | :knitting {
    pot.web.is_set() and pot.tick - @since < 120
  }

  // Above 40, a set, broken or cut pot only goes unwarned while a heading has its two seconds.
  spec is_at_risk = pot.web.is_set() or is_past or now.stage == :cut
  claim if is_at_risk and pot.heat.degrees() > 40 and not pot.sieve.is_in_use() {
    @report.advice() is some(:loosening | :overcooking) or pot.tick - @since < 120
  }

  fitting = Heading(dairy)
  if fitting.seed != @seed {
    self = fitting
  } else if fitting.report.stage == @report.stage {
    @report = fitting.report
  } else if fitting.since - @since >= ticks_to_read or not may_linger(@report.stage, dairy.pot) {
    self = fitting
  }

  fitting.report
}

// Whether a heading that no longer fits may be left up. News of a new set can wait, but the pot is
// never called set without a web, and nobody is told to wait for one that's in pieces.
fn may_linger(stage: Stage, pot: Pot) -> Bool {
  if pot.sieve.is_in_use() { return false }
  match stage.phase {
    :set => pot.web.is_set()
    :curdling => pot.web.is_set() or not pot.is_past_knitting()
    else => true
  }
}
