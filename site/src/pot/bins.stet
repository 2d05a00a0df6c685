// Finds the points near a place, by sorting them into square bins.
import shading { Vec2 }

// The bins are one unit wide, and cover the pot and the air that the sieve rises into. Anything
// beyond them goes in the nearest.
const columns = 66
const rows = 73
const top: F32 = -40

// The points are in order of their bins, and a bin's begin at its entry in `starts`. So a row of
// bins is one run of points, which is quick to scan. `numbers` has their places in the given list.
pub type Bins { starts: List<Size>, xs: List<F32>, ys: List<F32>, numbers: List<Size> }

fn column_of(x: F32) -> Int { x.to_int_clamped(0, columns - 1) }
fn row_of(y: F32) -> Int { (y - top).to_int_clamped(0, rows - 1) }

pub fn Bins.new(points: [Vec2]) -> Bins {
  homes = points.map(point => row_of(point.y) * columns + column_of(point.x))
  var starts: List<Size> = List.filled(columns * rows + 1, 0)
  for bin in homes { starts[bin] += 1 }
  for bin in 1..starts.size { starts[bin] += starts[bin - 1] }

  // Each entry is now its bin's end, and moves back to the start as the bin is filled.
  var numbers: List<Size> = List.filled(points.size, 0)
  for number, bin in homes {
    starts[bin] -= 1
    numbers[starts[bin]] = number
  }

  Bins { starts, xs: numbers.map(k => points[k].x), ys: numbers.map(k => points[k].y), numbers }
}

// Calls `visit` with the number of each point that's within `reach` of a place.
pub fn Bins.each_near(self, at: Vec2, reach: F32, visit: fn(Size)) {
  @scan(at.x, at.y, reach, 0, visit)
}

// Calls `visit` once for each two points that are within `reach`, with the lower number first.
pub fn Bins.each_pair(self, reach: F32, visit: fn(Size, Size)) {
  for k, one in @numbers {
    @scan(@xs[k], @ys[k], reach, k + 1, other => visit(min(one, other), max(one, other)))
  }
}

// Visits the points near (x, y), apart from the first `skipped` in the bins' order.
fn Bins.scan(self, x: F32, y: F32, reach: F32, skipped: Size, visit: fn(Size)) {
  (left, right) = (column_of(x - reach), column_of(x + reach))
  for row in row_of(y - reach)..=row_of(y + reach) {
    for k in max(@starts[row * columns + left], skipped)..@starts[row * columns + right + 1] {
      (across, down) = (@xs[k] - x, @ys[k] - y)
      if across * across + down * down < reach * reach { visit(@numbers[k]) }
    }
  }
}
