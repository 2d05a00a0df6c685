// Finds the points near a place, by sorting them into square bins.
import shading { Vec2 }

// The bins are one unit wide, and cover the pot and the air that the sieve rises into. Anything
// beyond them goes in the nearest.
const columns = 66
const rows = 73
const top: F32 = -40

// Each bin is a linked list of the points' numbers.
pub type Bins { points: List<Vec2>, first: List<Size?>, next: List<Size?> }

fn column_of(x: F32) -> Int { x.to_int_clamped(0, columns - 1) }
fn row_of(y: F32) -> Int { (y - top).to_int_clamped(0, rows - 1) }

pub fn Bins.new(take points: List<Vec2>) -> Bins {
  var first: List<Size?> = List.filled(columns * rows, none), next = List<Size?>()
  for index, point in points {
    bin = row_of(point.y) * columns + column_of(point.x)
    next.push(first[bin])
    first[bin] = index
  }

  Bins { points, first, next }
}

// Calls `visit` with the number of each point that's within `reach` of a place.
pub fn Bins.each_near(self, at: Vec2, reach: F32, visit: fn(Size)) {
  (left, right) = (column_of(at.x - reach), column_of(at.x + reach))
  for row in row_of(at.y - reach)..=row_of(at.y + reach) {
    for column in left..=right {
      var link = @first[row * columns + column]
      while link is some(index) {
        if (@points[index] - at).length_squared() < reach * reach { visit(index) }
        link = @next[index]
      }
    }
  }
}

// Calls `visit` once for each two points that are within `reach` of each other.
pub fn Bins.each_pair(self, reach: F32, visit: fn(Size, Size)) {
  for one, point in @points {
    @each_near(point, reach, other => if one < other { visit(one, other) })
  }
}
