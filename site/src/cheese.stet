// What a batch of curd weighs, and which cheese it makes.
import ./pot/heat { Degrees }
import ./pot/pot { Pot }
import ./pot/specks { Speck }
import ./rules/ledger { Ledger }

pub table Kind | title: Str      | remark: Str {
  crumbs       | "Crumbs"        | "Most of the protein ran away. Stir in rennet, and wait for the set."
  lean         | "Lean tomme"    | "The web was too young to keep its fat. Let it grow firm first."
  fresh        | "Fromage frais" | "It's heavy with whey. Cut it up, and wait, to squeeze more out."
  brie         | "Brie"          | "It's soft and moist. Smaller pieces or a longer rest make it firmer."
  gouda        | "Gouda"         | "It's firm and supple. For a hard cheese, cut finer and wait longer."
  alpine       | "Alpine"        | "Small, tight pieces make a hard cheese that will keep all winter."
}

// `kept` figures are percentages of what the milk held, and `moisture` is one of the whole weight.
pub data Cheese {
  kind: Kind,
  grams: Int,
  protein_kept: Int,
  fat_kept: Int,
  moisture: Int,
  hottest: Degrees,
}

pub fn Cheese.remark(self) -> Str {
  if @kind == :lean and heat.overheat(@hottest) > 0 {
    return "Heat loosened its fat. Let it grow firm, and cook it gently."
  }

  @kind.remark
}

table kind_of(protein_kept: Int, fat_kept: Int, moisture: Int) -> Kind {
  0..=49 | _      | _       => :crumbs
  _      | 0..=54 | _       => :lean
  _      | _      | 0..=36  => :alpine
  _      | _      | 37..=47 => :gouda
  _      | _      | 48..=64 => :brie
  _      | _      | _       => :fresh
}

// Slack curd holds about eight times its protein's weight in whey, and tight curd less than once.
fn whey_held_by(speck: Speck) -> F32 {
  F32(specks.weight) * (0.85 + 7 * (1 - speck.tightness).powi(2))
}

fn percent(part: Int, whole: Int) -> Int {
  if whole == 0 { 0 } else { part * 100 / whole }
}

fn percent_kept(ledger: Ledger) -> Int { percent(ledger.in_curd, ledger.in_milk) }

// The cheese that the curd would make as it is now.
pub fn weigh(pot: Pot) -> Cheese {
  var held: F32 = 0
  for index, speck in pot.specks {
    if pot.protein.is_in_curd(index) { held += whey_held_by(speck) }
  }

  whey = held.to_int_clamped()
  tenths = pot.protein.in_curd + pot.fat.in_curd + whey
  (protein_kept, fat_kept) = (percent_kept(pot.protein), percent_kept(pot.fat))
  moisture = percent(whey, tenths)
  Cheese {
    kind: kind_of(protein_kept, fat_kept, moisture),
    grams: tenths / 10,
    protein_kept,
    fat_kept,
    moisture,
    hottest: pot.heat.hottest,
  }
}
