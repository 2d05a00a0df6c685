// The part of the dairy that the window shows.
import shading { Camera2d, Vec2, smoothstep, vec2 }
import ../pot/vessel

// What every shader needs to know. `pixel` is the width of one pixel, in the pot's units.
pub data View { camera: Camera2d, pixel: F32, seconds: F32 }

// How much of a pixel a shape covers, given the distance to its outline, which is negative inside.
pub fn View.cover(self, distance: F32) -> F32 { smoothstep(@pixel * 0.7, @pixel * -0.7, distance) }

// Shows the whole pot in a window of any shape. `aspect` is the window's width over its height.
// The pot is fitted to the top `share` of that height, and the bench runs on below.
pub fn frame(aspect: F32, share: F32) -> Camera2d {
  height = max(70 / share, 76 / aspect)
  size = vec2(height * aspect, height)
  Camera2d { top_left: vec2(vessel.width / 2, 11) - size * vec2(1, share) / 2, size }
}

// The place under a point of the window, which runs from (0, 0) to (1, 1).
pub fn place_at(camera: Camera2d, point: Vec2) -> Vec2 { camera.top_left + point * camera.size }
