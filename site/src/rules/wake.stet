// The cut that a knife has made since it was pressed. It bends and drifts with the specks, so it's
// known by which of them the tip has gone between, and not by where the tip has been.
import ./chain { Bond }
import ./crossing { Point, Segment }

// Picture a ray that runs to the right from the tip. `has_flipped` says whether each speck has
// passed through that ray an odd number of times, whichever of them moved. As in `passes_over`,
// that's all that has to be remembered of the way from the first places to the present ones.
pub type Wake {
  first_tip: Point,
  first_specks: List<Point>,
  pub readonly tip: Point,
  pub readonly specks: List<Point>,
  has_flipped: List<Bool>,
}
  claim @first_specks.size == @specks.size and @has_flipped.size == @specks.size

pub fn Wake.new(tip: Point, specks: [Point]) -> Wake {
  claim result.tip == tip and result.specks == specks

  // A knife that has only just been pressed has parted nothing.
  claim every bond: Bond {
    if result.has_ends_of(bond) { not result.parts(bond, specks) }
  }

  has_flipped = List.filled(specks.size, false)
  Wake { first_tip: tip, first_specks: specks, tip, specks, has_flipped }
}

pub spec fn Wake.has_ends_of(self, bond: Bond) -> Bool { max(bond.a, bond.b) < @specks.size }

fn line_of(bond: Bond, specks: [Point]) -> Segment {
  Segment { from: specks[bond.a], to: specks[bond.b] }
}

// Whether a bond would lie across the cut, once the specks have drifted on to these points. It does
// if the tip has gone between its specks, and hasn't come back between them.
pub fn Wake.parts(self, bond: Bond, specks: [Point]) -> Bool {
  was_on_ray = line_of(bond, @first_specks).is_right_of(@first_tip)
  is_on_ray = line_of(bond, specks).is_right_of(@tip)
  (was_on_ray != is_on_ray) != (@flips(bond.a, specks[bond.a]) != @flips(bond.b, specks[bond.b]))
}

// What a speck's `has_flipped` will be, once it has drifted on to this point.
fn Wake.flips(self, speck: Size, to: Point) -> Bool {
  @has_flipped[speck] != Segment { from: @specks[speck], to }.is_right_of(@tip)
}

pub fn Wake.move_tip(edit self, to: Point) {
  claim @tip == to and @specks == old @specks

  // Two specks are parted, or are no longer, just when the tip crosses the line between them.
  spec path = Segment { from: old @tip, to }
  claim every bond: Bond {
    if @has_ends_of(bond) and not crossing.is_tie(path, line_of(bond, @specks)) {
      (@parts(bond, @specks) != (old self).parts(bond, @specks))
        == crossing.crosses(path, line_of(bond, @specks))
    }
  }

  stroke = Segment { from: @tip, to }
  @has_flipped = List.filled_by(@specks.size, k => @has_flipped[k] != stroke.is_left_of(@specks[k]))
  @tip = to
}

pub fn Wake.move_specks(edit self, take to: List<Point>) {
  require to.size == @specks.size
  claim @tip == old @tip and @specks == to
  claim every bond: Bond {
    if @has_ends_of(bond) { @parts(bond, to) == (old self).parts(bond, to) }
  }

  // Two specks are parted, or are no longer, just when the line between them goes over the tip.
  claim every bond: Bond {
    if @has_ends_of(bond) {
      (@parts(bond, to) != (old self).parts(bond, old @specks))
        == crossing.passes_over(@tip, line_of(bond, old @specks), line_of(bond, to))
    }
  }

  @has_flipped = List.filled_by(to.size, k => @flips(k, to[k]))
  @specks = to
}
