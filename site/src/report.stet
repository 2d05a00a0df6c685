// What the page says about the pot.
import ./cheese { Cheese }
import ./pot/clinging
import ./pot/heat { Degrees }
import ./pot/pot { Pot }
import ./pot/time
import ./rules/chain
import ./rules/ledger { Ledger }

// How far a batch has come. A pot that's in pieces may yet set again.
pub type Phase = plain_milk | curdling | set | in_pieces | in_sieve

pub table Stage | title: Str            | phase: Phase {
  cool_milk     | "Cool milk"           | :plain_milk
  milk          | "Warm milk"           | :plain_milk
  hot_milk      | "Hot milk"            | :plain_milk
  sticky        | "Turning sticky"      | :curdling
  knitting      | "Knitting"            | :curdling
  soft_set      | "Set, but soft"       | :set
  firm_set      | "Set and firm"        | :set
  partly_cut    | "Set, and partly cut" | :set
  broken        | "Broken curd"         | :in_pieces
  cut           | "Cut and weeping"     | :in_pieces
  lifting       | "Lifting"             | :in_sieve
  weighed       | "Weighed"             | :in_sieve
}

// What the notebook may say in place of a stage's usual words. The most pressing comes first.
pub type Advice =
  | too_hot
  | too_cool
  | dead_rennet
  | loosening
  | overcooking
  | slow_to_set
  | may_grow_firmer

// In tenths of a gram.
pub data Split { curd: Int, whey: Int, milk: Int }

// `applicable` has all the advice that applies, in order. `grip` is a percentage.
pub data Report {
  stage: Stage,
  applicable: List<Advice>,
  protein: Split,
  fat: Split,
  drops_left: Int,
  grip: Int,
  degrees: Degrees,
  cheese: Cheese,
}

// The advice that's given.
pub fn Report.advice(self) -> Advice? { @applicable.first() }

// The figures can't wait their turn when one of these changes, or they'd disagree with the words.
// A grip that still read 79% would stand under the advice to cut on.
pub fn Report.milestones(self) -> (Stage, Degrees, Bool) {
  (@stage, @degrees, @applicable.has(:may_grow_firmer))
}

// A set pot is firm once its grip on the fat reads this many percent.
const firm_grip = 80

// While a pot may still be knitting, a nick that exposes fewer specks than this isn't called a cut.
const smallest_cut = 20

// A pot that's still knitting this long after its latest drop wants more rennet.
const ticks_to_stall = 40 * time.ticks_per_second

// A nicked pot is worth waiting for until this long after the nick, unless it's firm by then.
const ticks_to_firm_after_nick = 30 * time.ticks_per_second

pub fn stage_of(pot: Pot) -> Stage {
  if pot.sieve.has_drained() { return :weighed }
  if pot.sieve.is_in_use() { return :lifting }
  if pot.web.is_set() {
    if pot.has_been_cut() { return :partly_cut }
    return if grip_percent(pot) < firm_grip { :soft_set } else { :firm_set }
  }

  if pot.is_past_knitting() {
    return if pot.has_been_cut() { :cut } else { :broken }
  }

  if pot.specks.count(speck => speck.is_on_cut()) >= smallest_cut { return :cut }
  if pot.curd_share() > 0.1 { return :knitting }
  if pot.rennet.has_had_live_motes { return :sticky }
  if pot.heat.kills_rennet() { return :hot_milk }
  if pot.heat.is_too_cool_to_knit() { :cool_milk } else { :milk }
}

fn grip_percent(pot: Pot) -> Int { (pot.grip() * 100).to_int_clamped(0, 100) }

fn Advice.applies(self, pot: Pot, stage: Stage) -> Bool {
  is_still_to_set = stage.phase is :plain_milk | :curdling
  is_overheated = heat.overheat(pot.heat.degrees()) > 0
  match self {
    :too_hot => is_still_to_set and pot.heat.kills_rennet()
    :too_cool => is_still_to_set and pot.heat.is_too_cool_to_knit()
    :dead_rennet =>
      is_still_to_set and pot.rennet.dripped_at is not none and not pot.rennet.is_alive()
    :loosening => is_overheated and (stage.phase == :set or stage == :broken)
    :overcooking => is_overheated and stage == :cut
    :slow_to_set => stage.phase == :curdling
      and pot.rennet.drops_left > 0
      and pot.rennet.dripped_at is some(latest)
      and pot.tick - latest >= ticks_to_stall
    :may_grow_firmer => stage == :partly_cut
      and grip_percent(pot) < firm_grip
      and pot.memory.first_cut_at is some(nicked_at)
      and pot.tick - nicked_at < ticks_to_firm_after_nick
  }
}

fn split_of(ledger: Ledger) -> Split {
  Split { curd: ledger.in_curd, whey: ledger.in_whey, milk: ledger.in_milk }
}

pub fn Report.new(pot: Pot) -> Report {
  proved require pot.touches_where_it_clings()

  // The figures for the curd and the whey add up to the 330 g and 360 g that the milk began with.
  claim result.protein.curd + result.protein.whey == 3300 and result.protein.milk == 3300
  claim result.fat.curd + result.fat.whey == 3600 and result.fat.milk == 3600
  claim result.protein.curd == pot.protein.in_curd and result.fat.curd == pot.fat.in_curd

  // The pot is never called set unless a chain of bonds reaches from wall to wall, and the specks
  // at its ends are touching those walls.
  spec is_called_set = result.stage is :soft_set | :firm_set | :partly_cut
  claim if is_called_set {
    pot.web.span is some(specks)
      and chain.spans(specks, pot.web.bonds, pot.web.walls)
      and clinging.touches(pot.specks[specks[0]], :right)
      and clinging.touches(pot.specks[specks[specks.size - 1]], :left)
  }

  // A pot that's set is called set, whatever has happened to it before.
  claim if pot.web.is_set() and not pot.sieve.is_in_use() { is_called_set }

  // It's called partly cut just if the knife has broken a bond in this batch, whatever its grip.
  claim (result.stage == :partly_cut) == (is_called_set and pot.has_been_cut())

  // It may grow firmer just while its grip reads below 80%, for thirty seconds from the first nick.
  claim result.applicable.has(:may_grow_firmer)
    == (result.stage == :partly_cut
      and result.grip < 80
      and pot.memory.first_cut_at is some(then)
      and pot.tick - then < 1800)

  // Nobody is told to wait for the set of a pot that has had one, or been curdled for ten seconds.
  spec is_past =
    pot.memory.has_been_set or (pot.memory.curdled_since is some(since) and pot.tick - since >= 600)
  claim if is_past { result.stage is not :sticky | :knitting }

  // Such a pot is called cut or broken while it's neither set nor in the sieve. No other is broken.
  spec is_in_pieces = is_past and not pot.web.is_set() and not pot.sieve.is_in_use()
  claim if is_in_pieces and pot.has_been_cut() { result.stage == :cut }
  claim (result.stage == :broken) == (is_in_pieces and not pot.has_been_cut())

  // It's slow to set just if she'd otherwise be told to wait, she has some left, and her
  // latest drop was at least forty seconds ago.
  claim result.applicable.has(:slow_to_set)
    == (result.stage is :sticky | :knitting
      and result.drops_left > 0
      and pot.rennet.dripped_at is some(then)
      and pot.tick - then >= 2400)

  // The temperature is rounded down, and milk that has had no live rennet is headed by that figure.
  claim result.degrees == pot.heat.steps / 120
  spec is_milk = result.stage is :cool_milk | :milk | :hot_milk
  claim if is_milk { not pot.rennet.has_had_live_motes }
  claim if result.stage == :sticky { pot.rennet.has_had_live_motes }
  claim (result.stage == :cool_milk) == (is_milk and result.degrees < 25)
  claim (result.stage == :hot_milk) == (is_milk and result.degrees >= 50)

  // She's warned of the heat in just these cases, whatever other advice applies.
  spec is_waiting = is_milk or result.stage is :sticky | :knitting
  spec have_all_died = pot.rennet.dripped_at is not none
    and pot.rennet.motes.is_empty()
    and every drop in pot.rennet.drops { drop.is_dead }
  claim (result.advice() == Advice.too_hot) == (is_waiting and result.degrees >= 50)
  claim (result.advice() == Advice.too_cool) == (is_waiting and result.degrees < 25)
  claim (result.advice() == Advice.dead_rennet)
    == (is_waiting and 25 <= result.degrees < 50 and have_all_died)
  claim (result.advice() == Advice.loosening)
    == ((is_called_set or result.stage == :broken) and result.degrees > 40)
  claim (result.advice() == Advice.overcooking) == (result.stage == :cut and result.degrees > 40)

  stage = stage_of(pot)
  Report {
    stage,
    applicable: Advice.all.filter(advice => advice.applies(pot, stage)),
    protein: split_of(pot.protein),
    fat: split_of(pot.fat),
    drops_left: pot.rennet.drops_left,
    grip: grip_percent(pot),
    degrees: pot.heat.degrees(),
    cheese: cheese.weigh(pot),
  }
}
