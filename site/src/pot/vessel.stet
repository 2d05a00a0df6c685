// The shape of the pot, seen from the side. x runs from the left wall, and y down from the surface
// of the milk. One unit is about the distance between two specks.
import shading { Vec2, clamp, vec2 }
import ../rules/crossing { Coordinate, Point }

pub const width: F32 = 66
pub const depth: F32 = 33
pub const rim_y: F32 = -3.5
pub const corner_radius: F32 = 8

// The nearest point that's at least a corner's radius from the walls and the floor.
fn nearest_in_core(at: Vec2, floor_y: F32) -> Vec2 {
  vec2(clamp(at.x, corner_radius, width - corner_radius), min(at.y, floor_y - corner_radius))
}

// The distance to the walls or the floor, which is negative inside. The walls go up without end.
pub fn distance(at: Vec2, floor_y: F32 = depth) -> F32 {
  (at - nearest_in_core(at, floor_y)).length() - corner_radius
}

// The nearest place inside for a ball of this radius.
pub fn confine(at: Vec2, radius: F32, floor_y: F32 = depth) -> Vec2 {
  core = nearest_in_core(at, floor_y)
  room = corner_radius - radius
  if (at - core).length_squared() <= room * room { return at }
  core + (at - core).normalize_or_zero() * room
}

pub fn is_in_milk(at: Vec2) -> Bool { at.y > 0 and distance(at) < 0 }

// The rules measure in whole thousandths of a unit.
pub fn to_fine(length: F32) -> Coordinate {
  (length * 1000).to_int_clamped(-crossing.max_coordinate, crossing.max_coordinate)
}

pub fn from_fine(length: Int) -> F32 { F32(length) / 1000 }

pub fn to_point(at: Vec2) -> Point { Point { x: to_fine(at.x), y: to_fine(at.y) } }
