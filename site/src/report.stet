// What the page says about the pot.
import ./cheese { Cheese }
import ./pot/knitting
import ./pot/pot { Pot }
import ./pot/time
import ./rules/chain
import ./rules/ledger { Ledger }

pub table Stage | title: Str {
  milk          | "Warm milk"
  sticky        | "Turning sticky"
  knitting      | "Knitting"
  soft_set      | "Set, but soft"
  firm_set      | "Set and firm"
  partly_cut    | "Set, and partly cut"
  broken        | "Broken curd"
  cut           | "Cut and weeping"
  lifting       | "Lifting"
  weighed       | "Weighed"
}

// In tenths of a gram.
pub data Split { curd: Int, whey: Int, milk: Int }

// `firmness` is a percentage.
pub data Report {
  stage: Stage,
  is_slow_to_set: Bool,
  protein: Split,
  fat: Split,
  drops_left: Int,
  firmness: Int,
  cheese: Cheese,
}

// While a pot may still be knitting, a nick that exposes fewer specks than this isn't called a cut.
const smallest_cut = 20

// A pot that's still knitting this long after its latest drop wants more rennet.
const ticks_to_stall = 40 * time.ticks_per_second

pub fn stage_of(pot: Pot) -> Stage {
  if pot.sieve.has_drained() { return :weighed }
  if pot.sieve.is_in_use() { return :lifting }
  if pot.web.is_set() {
    if pot.has_been_cut { return :partly_cut }
    return if pot.firmness() < 0.8 { :soft_set } else { :firm_set }
  }

  if pot.is_past_knitting() {
    return if pot.has_been_cut { :cut } else { :broken }
  }

  if pot.specks.count(speck => speck.is_on_cut()) >= smallest_cut { return :cut }
  if pot.curd_share() > 0.1 { return :knitting }
  if pot.rennet.has_had_live_motes { :sticky } else { :milk }
}

fn split_of(ledger: Ledger) -> Split {
  Split { curd: ledger.in_curd, whey: ledger.in_whey, milk: ledger.in_milk }
}

pub fn Report.new(pot: Pot) -> Report {
  proved require pot.has_true_marks()

  // The figures for the curd and the whey add up to the 330 g and 360 g that the milk began with.
  claim result.protein.curd + result.protein.whey == 3300 and result.protein.milk == 3300
  claim result.fat.curd + result.fat.whey == 3600 and result.fat.milk == 3600
  claim result.protein.curd == pot.protein.in_curd and result.fat.curd == pot.fat.in_curd

  // The pot is never called set unless a chain of bonds reaches from wall to wall, and the specks
  // at its ends are touching those walls.
  spec is_called_set = result.stage is :soft_set | :firm_set | :partly_cut
  claim if is_called_set {
    pot.web.span is some(specks)
      and chain.spans(specks, pot.web.bonds, pot.web.walls)
      and knitting.touches(pot.specks[specks[0]], :right)
      and knitting.touches(pot.specks[specks[specks.size - 1]], :left)
  }

  // A pot that's set is called set, whatever has happened to it before.
  claim if pot.web.is_set() and not pot.sieve.is_in_use() { is_called_set }

  // It's called partly cut just if the knife has broken a bond in this batch, whatever its grip.
  claim (result.stage == :partly_cut) == (is_called_set and pot.has_been_cut)

  // Nobody is told to wait for a pot that has been set, or has been curdled for ten seconds.
  spec is_past = pot.has_been_set or (pot.curdled_since is some(since) and pot.tick - since >= 600)
  claim if is_past { result.stage is not :sticky | :knitting }

  // Such a pot is called cut or broken while it's neither set nor in the sieve. No other is broken.
  spec is_in_pieces = is_past and not pot.web.is_set() and not pot.sieve.is_in_use()
  claim if is_in_pieces and pot.has_been_cut { result.stage == :cut }
  claim (result.stage == :broken) == (is_in_pieces and not pot.has_been_cut)

  // She's told to add rennet just if she'd otherwise be told to wait, she has some left, and her
  // latest drop was at least forty seconds ago.
  claim result.is_slow_to_set
    == (result.stage is :sticky | :knitting
      and result.drops_left > 0
      and pot.dripped_at is some(then)
      and pot.tick - then >= 2400)

  stage = stage_of(pot)
  has_waited = pot.dripped_at is some(latest) and pot.tick - latest >= ticks_to_stall
  Report {
    stage,
    is_slow_to_set: stage is :sticky | :knitting and pot.rennet.drops_left > 0 and has_waited,
    protein: split_of(pot.protein),
    fat: split_of(pot.fat),
    drops_left: pot.rennet.drops_left,
    firmness: (pot.firmness() * 100).to_int_clamped(0, 100),
    cheese: cheese.weigh(pot),
  }
}
