// Whether the knife and a bond cross. Places are whole numbers, so the answer is exact.

// This is over a hundred times the picture's width, since a drag can go on far outside it. The
// products below still fit the 53 bits in which JavaScript is quick.
pub const max_coordinate = 10_000_000

pub type Coordinate = Int where -max_coordinate <= it <= max_coordinate
pub data Point { x: Coordinate, y: Coordinate }
pub data Segment { from: Point, to: Point }

// This is positive on one side of the segment's line, negative on the other, and zero on it.
fn Segment.side_of(self, point: Point) -> Int {
  (@to.x - @from.x) * (point.y - @from.y) - (@to.y - @from.y) * (point.x - @from.x)
}

// A point on the line counts as being on its negative side. So a knife that goes exactly through
// a speck still parts the strand, and one that stops exactly on a bond cuts it as it moves on.
fn Segment.separates(self, other: Segment) -> Bool {
  (@side_of(other.from) > 0) != (@side_of(other.to) > 0)
}

pub fn crosses(first: Segment, second: Segment) -> Bool {
  first.separates(second) and second.separates(first)
}

// An end of one segment is exactly in line with the other.
pub spec fn is_tie(first: Segment, second: Segment) -> Bool {
  first.side_of(second.from) == 0
    or first.side_of(second.to) == 0
    or second.side_of(first.from) == 0
    or second.side_of(first.to) == 0
}

// Whether a line that runs to the right from this point would cross the segment.
pub fn Segment.is_right_of(self, point: Point) -> Bool {
  (@from.y > point.y) != (@to.y > point.y) and (@side_of(point) > 0) == (@to.y > @from.y)
}

// Whether such a line would sweep over this point, as its start moved along the segment.
pub fn Segment.is_left_of(self, point: Point) -> Bool {
  (@from.y < point.y) != (@to.y < point.y) and (@side_of(point) > 0) == (@to.y < @from.y)
}

// Whether a segment goes over a point as it moves. The point is then inside the outline of the
// ground that it covers, so an odd number of that outline's four sides are to its right.
pub fn passes_over(point: Point, before: Segment, after: Segment) -> Bool {
  // It has to move, and it can't be at a distance: its ends have been on every side of the point.
  spec ends = [before.from, before.to, after.from, after.to]
  claim if result {
    before != after
      and ends.any(end => end.x <= point.x)
      and ends.any(end => end.x >= point.x)
      and ends.any(end => end.y <= point.y)
      and ends.any(end => end.y >= point.y)
  }

  first_track = Segment { from: before.from, to: after.from }
  last_track = Segment { from: before.to, to: after.to }
  (before.is_right_of(point) != after.is_right_of(point))
    != (first_track.is_right_of(point) != last_track.is_right_of(point))
}

// A fraction of the way along a segment.
spec data Fraction { part: Int, whole: Int }

// The point that's `along_a` of the way along `a` is also `along_b` of the way along `b`.
spec fn meet_at(a: Segment, along_a: Fraction, b: Segment, along_b: Fraction) -> Bool {
  along_a.whole > 0
    and 0 <= along_a.part <= along_a.whole
    and along_b.whole == along_a.whole
    and 0 <= along_b.part <= along_b.whole
    and scaled(a.from.x, a.to.x, along_a) == scaled(b.from.x, b.to.x, along_b)
    and scaled(a.from.y, a.to.y, along_a) == scaled(b.from.y, b.to.y, along_b)
}

// A coordinate that's part of the way from one value to another, times the fraction's `whole`.
spec fn scaled(from: Int, to: Int, along: Fraction) -> Int {
  from * along.whole + (to - from) * along.part
}

spec fn fraction_to_line(segment: Segment, line: Segment) -> Fraction {
  (start, end) = (line.side_of(segment.from), line.side_of(segment.to))
  Fraction { part: start.abs(), whole: (start - end).abs() }
}

// The knife can't cut at a distance: segments that cross have a point in common.
pub proof fn crossing_segments_meet(a: Segment, b: Segment) {
  require crosses(a, b)
  claim meet_at(a, fraction_to_line(a, b), b, fraction_to_line(b, a))
}

// Nor can it pass through a bond unnoticed: segments that meet at an angle, away from their ends,
// do cross.
pub proof fn meeting_segments_cross(a: Segment, b: Segment, part_a: Int, part_b: Int, whole: Int) {
  require 0 < part_a < whole and 0 < part_b < whole
  require meet_at(a, Fraction { part: part_a, whole }, b, Fraction { part: part_b, whole })
  require (a.to.x - a.from.x) * (b.to.y - b.from.y) != (a.to.y - a.from.y) * (b.to.x - b.from.x)
  claim crosses(a, b)

  prove a.side_of(b.from) * (whole - part_b) + a.side_of(b.to) * part_b == 0
  prove b.side_of(a.from) * (whole - part_a) + b.side_of(a.to) * part_a == 0
}
