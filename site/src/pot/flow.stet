// The currents in the pot. They're worked out from how fast the milk spins at each node of a grid,
// by way of a stream function, so that milk never piles up or passes through a wall.
import shading { Vec2, clamp, mix, sin, smoothstep, vec2 }
import ./time { tick_seconds }
import ./vessel

pub const spacing: F32 = 1.5
pub const columns = 45
pub const rows = 23

const spoon_reach: F32 = 9

// Each list has an item for each node, in rows from the top. `inner` numbers the nodes that aren't
// on a wall or the surface.
pub type Flow {
  spin: List<F32>,
  stream: List<F32>,
  pub readonly velocities: List<Vec2>,
  inner: List<Int>,
}

pub fn Flow.new() -> Flow {
  count = columns * rows
  Flow {
    spin: List.filled(count, 0),
    stream: List.filled(count, 0),
    velocities: List.filled(count, Vec2.zero()),
    inner: List.filled_by(count, node => node).filter(node => vessel.is_in_milk(place_of(node))),
  }
}

fn place_of(node: Int) -> Vec2 { vec2(F32(node % columns), F32(node / columns)) * spacing }

// The node above and to the left of a place, and how far the place is toward the next ones.
fn locate(at: Vec2) -> (Int, F32, F32) {
  x = clamp(at.x / spacing, 0, F32(columns - 1))
  y = clamp(at.y / spacing, 0, F32(rows - 1))
  (column, row) = (x.to_int_clamped(0, columns - 2), y.to_int_clamped(0, rows - 2))
  (row * columns + column, x - F32(column), y - F32(row))
}

pub fn Flow.velocity_at(self, at: Vec2) -> Vec2 { interpolate(@velocities, at) }

// Where the current takes something in one tick.
pub fn Flow.carry(self, at: Vec2) -> Vec2 {
  halfway = at + @velocity_at(at) * (tick_seconds / 2)
  at + @velocity_at(halfway) * tick_seconds
}

// Blends the velocities at the four nodes around a place. A shader calls this too.
pub fn interpolate(velocities: [Vec2], at: Vec2) -> Vec2 {
  (node, across, down) = locate(at)
  upper = velocities[node].mix(velocities[node + 1], across)
  lower = velocities[node + columns].mix(velocities[node + columns + 1], across)
  upper.mix(lower, down)
}

fn Flow.spin_at(self, at: Vec2) -> F32 {
  (node, across, down) = locate(at)
  upper = mix(@spin[node], @spin[node + 1], across)
  lower = mix(@spin[node + columns], @spin[node + columns + 1], across)
  mix(upper, lower, down)
}

// Drags the milk near a place toward this velocity for one tick, which leaves an eddy on each side.
pub fn Flow.push(edit self, at: Vec2, velocity: Vec2) {
  slip = velocity - @velocity_at(at)
  for node in @inner {
    offset = place_of(node) - at
    @spin[node] += slip.cross(offset) * smoothstep(spoon_reach, 0, offset.length()) * 0.014
  }
}

// `thickness` runs from 0 for milk to 1 for a pot full of curd, in which currents soon die.
pub fn Flow.step(edit self, seconds: F32, thickness: F32) {
  @carry_spin(seconds, 1 - mix(0.3, 3, thickness) * tick_seconds)
  for _ in 0..4 { @relax_stream() }
  @find_velocities()
}

// Eddies drift with the current, and the flame under the pot keeps starting gentle new ones.
fn Flow.carry_spin(edit self, seconds: F32, kept: F32) {
  var carried: List<F32> = List.filled(@spin.size, 0)
  for node in @inner {
    at = place_of(node)
    warmth = sin(at.x * 0.19 + sin(seconds * 0.11 + at.y * 0.1) * 1.5) * 0.11
    carried[node] = @spin_at(at - @velocities[node] * tick_seconds) * kept + warmth * tick_seconds
  }

  @spin = carried
}

// One sweep toward the stream function that has this spin. Overshooting gets there sooner.
fn Flow.relax_stream(edit self) {
  for node in @inner {
    around =
      @stream[node - 1] + @stream[node + 1] + @stream[node - columns] + @stream[node + columns]
    @stream[node] = mix(@stream[node], (around + @spin[node] * spacing * spacing) / 4, 1.7)
  }
}

// The milk runs along the stream function's contours.
fn Flow.find_velocities(edit self) {
  for row in 0..rows {
    (above, below) = (max(row - 1, 0), min(row + 1, rows - 1))
    for column in 0..columns {
      (left, right) = (max(column - 1, 0), min(column + 1, columns - 1))
      rise_down = @stream[below * columns + column] - @stream[above * columns + column]
      rise_across = @stream[row * columns + right] - @stream[row * columns + left]
      @velocities[row * columns + column] =
        vec2(rise_down / F32(below - above), -rise_across / F32(right - left)) / spacing
    }
  }
}
