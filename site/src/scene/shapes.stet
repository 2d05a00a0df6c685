// Distances to the outlines of simple shapes, which are negative inside, and light on round things.
import shading { Vec2, Vec3, saturate, sqrt, vec2, vec3 }

// The lamp is above, to the left and in front.
pub const toward_lamp = vec3(-0.45, -0.6, 0.66)

pub fn box(at: Vec2, center: Vec2, half_size: Vec2, rounding: F32) -> F32 {
  beyond = (at - center).abs() - half_size + vec2(rounding, rounding)
  beyond.max(Vec2.zero()).length() + min(max(beyond.x, beyond.y), 0) - rounding
}

pub fn rod(at: Vec2, from: Vec2, to: Vec2, radius: F32) -> F32 {
  along = saturate((at - from).dot(to - from) / max((to - from).length_squared(), 0.0001))
  (at - from.mix(to, along)).length() - radius
}

// This is only close to the true distance, which is enough for a smooth edge.
pub fn ellipse(at: Vec2, center: Vec2, radii: Vec2) -> F32 {
  (((at - center) / radii).length() - 1) * min(radii.x, radii.y)
}

// How squarely a ball faces the lamp, from 0 to 1, at this many radii from its center.
pub fn ball_light(offset: Vec2) -> F32 {
  saturate(Vec3.of(offset, sqrt(saturate(1 - offset.length_squared()))).dot(toward_lamp))
}

// A smooth hill that's 1 in the middle, and 0 from `reach` on.
pub fn hill(offset: Vec2, reach: F32) -> F32 {
  saturate(1 - offset.length_squared() / (reach * reach)).powi(2)
}
