// The account of one of the milk's solids, protein or fat. Each speck or bead is a portion, which
// is either in the curd or in the whey. Weights are whole tenths of a gram, so none is lost to
// rounding.

pub type Place = curd | whey
pub data Portion { weight: u8, place: Place }

spec fn weight_in(portions: [Portion], place: Place) -> Int {
  portions.sum(portion => if portion.place == place { Int(portion.weight) } else { 0 })
}

pub type Ledger {
  pub readonly portions: List<Portion>,
  pub readonly in_milk: Int,
  pub readonly in_curd: Int,
  pub readonly in_whey: Int,
}
  // The curd and the whey add up to what the milk held.
  claim @in_curd + @in_whey == @in_milk
  // Each figure is the weight of the portions that are really there.
  claim @in_curd == weight_in(@portions, :curd)
  claim @in_whey == weight_in(@portions, :whey)

// Fresh milk has no curd, so all that it holds counts as whey.
pub fn Ledger.new(weights: [u8]) -> Ledger {
  claim result.portions == weights.map(weight => Portion { weight, place: :whey })
  claim result.in_milk == weights.sum(weight => Int(weight)) and result.in_curd == 0

  total = weights.sum(weight => Int(weight))
  portions = weights.map(weight => Portion { weight, place: :whey })
  Ledger { portions, in_milk: total, in_curd: 0, in_whey: total }
}

pub fn Ledger.is_in_curd(self, index: Size) -> Bool { @portions[index].place == :curd }

// Puts one portion in the curd or the whey, and changes nothing else.
pub fn Ledger.put(edit self, index: Size, place: Place) {
  require index < @portions.size
  claim @in_milk == old @in_milk and @portions.size == old @portions.size
  claim @portions[index] == Portion { weight: (old @portions)[index].weight, place }
  claim every other, portion in old @portions { other == index or @portions[other] == portion }

  if @portions[index].place == place { return }
  weight = Int(@portions[index].weight)
  gain = if place == :curd { weight } else { -weight }
  @portions[index].place = place
  @in_curd += gain
  @in_whey -= gain
}

// A yield can't be negative, or more than went into the pot.
pub proof fn curd_comes_from_the_milk(ledger: Ledger) {
  claim 0 <= ledger.in_curd <= ledger.in_milk
}
