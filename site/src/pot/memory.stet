// What a pot remembers of its batch, which the notebook goes by.
import ../rules/ledger { Ledger }
import ./time

// A pot is past knitting once this much of its protein has been in the curd for this long.
const curdled_percent = 95
const ticks_to_knit = 10 * time.ticks_per_second

// `first_cut_at` is the tick at which the knife first broke a bond, and `curdled_since` is the one
// since which nearly all of the protein has stayed in the curd.
pub type Memory {
  pub readonly has_been_set: Bool = false,
  pub readonly first_cut_at: Int? = none,
  pub readonly curdled_since: Int? = none,
}

pub fn Memory.new() -> Memory { Memory {} }

pub fn Memory.note_set(edit self) { @has_been_set = true }

pub fn Memory.note_cut(edit self, tick: Int) { @first_cut_at = @first_cut_at else tick }

pub fn Memory.note_curd(edit self, protein: Ledger, tick: Int) {
  is_curdled = protein.in_curd * 100 >= protein.in_milk * curdled_percent
  @curdled_since = if is_curdled { @curdled_since else tick } else { none }
}

pub fn Memory.is_past_knitting(self, tick: Int) -> Bool {
  @has_been_set or (@curdled_since is some(since) and tick - since >= ticks_to_knit)
}

// The knife's first broken bond is noted, and nothing else changes.
pub spec fn Memory.after_knife(self, broke_a_bond: Bool, tick: Int) -> Memory {
  if broke_a_bond and @first_cut_at is none { Memory { ..self, first_cut_at: tick } } else { self }
}
