// The shape of the pot, seen from the side. x runs from the left wall, and y down from the surface
// of the milk. One unit is about the distance between two specks.
import shading { Vec2, clamp, vec2 }
import ../rules/crossing { Coordinate, Point }

pub const width: F32 = 66
pub const depth: F32 = 33
pub const rim_y: F32 = -3.5

// A shape as wide as the pot, with rounded corners at the bottom and walls that go up without end.
pub data Bowl { floor_y: F32, corner_radius: F32 }

pub const pot = Bowl { floor_y: depth, corner_radius: 8 }

// The nearest point that's at least a corner's radius from the walls and the floor.
fn Bowl.nearest_in_core(self, at: Vec2) -> Vec2 {
  vec2(clamp(at.x, @corner_radius, width - @corner_radius), min(at.y, @floor_y - @corner_radius))
}

// The distance to the walls or the floor, which is negative inside.
pub fn Bowl.distance(self, at: Vec2) -> F32 {
  (at - @nearest_in_core(at)).length() - @corner_radius
}

// The nearest place inside for a ball of this radius.
pub fn Bowl.confine(self, at: Vec2, radius: F32) -> Vec2 {
  (core, room) = (@nearest_in_core(at), @corner_radius - radius)
  if (at - core).length_squared() <= room * room { return at }
  core + (at - core).normalize_or_zero() * room
}

pub fn is_in_milk(at: Vec2) -> Bool { at.y > 0 and pot.distance(at) < 0 }

// `fine` is in thousandths of a unit, and is within two of `length`, unless that's absurdly far.
pub spec fn is_close(fine: Coordinate, length: F32) -> Bool {
  if length.abs() <= 10_000 { (F64(fine) - F64(length) * 1000).abs() < 2 }
}

// The rules measure in whole thousandths of a unit.
pub fn to_fine(length: F32) -> Coordinate {
  claim is_close(result, length)

  (length * 1000).to_int_clamped(-crossing.max_coordinate, crossing.max_coordinate)
}

pub fn from_fine(length: Int) -> F32 { F32(length) / 1000 }

pub fn to_point(at: Vec2) -> Point {
  claim is_close(result.x, at.x) and is_close(result.y, at.y)

  Point { x: to_fine(at.x), y: to_fine(at.y) }
}
