// Draws the sieve.
import graphics { RenderPass }
import shading { Rgba, Vec2, abs, fract, rgb, sin, smoothstep, transparent, vec2 }
import ../pot/vessel { Bowl }
import ./camera { View }
import ./shapes

const height: F32 = 15
const middle = vessel.width / 2

// Draws the far half of the sieve, and the cords that it hangs by.
pub fn draw(edit pass: RenderPass, bowl: Bowl, view: View) {
  pass.fill_with_alpha(:premultiplied, pixel => color_at(pixel.position_2d(), bowl, view))
}

fn color_at(at: Vec2, bowl: Bowl, view: View) -> Rgba {
  (outward, rim_y) = (bowl.distance(at) - 0.35, bowl.floor_y - height)
  below_rim = view.cover(rim_y - at.y)
  mirrored = vec2(abs(at.x - middle), at.y - rim_y)
  rim = shapes.rod(mirrored, Vec2.zero(), vec2(middle + 0.5, 0), 0.5)
  cord = shapes.rod(mirrored, vec2(middle + 0.2, 0), vec2(middle + 0.2, -300), 0.25)
  steel = rgb(0.55, 0.6, 0.66) * (0.75 + 0.3 * sin(at.x * 0.17))
  hemp = rgb(0.5, 0.36, 0.18) * (0.8 + 0.3 * sin((at.x + at.y) * 7))
  transparent
    .mix(hemp.opaque(), view.cover(cord))
    .mix(
      (steel * 0.7).opaque(),
      (0.06 + view.cover(wires(mirrored)) * 0.6) * view.cover(outward) * below_rim,
    )
    .mix(steel.opaque(), view.cover(abs(outward) - 0.25) * below_rim)
    .mix((steel * (0.3 + smoothstep(0.5, -0.3, mirrored.y))).opaque(), view.cover(rim))
}

// The distance to the nearest wire. They're woven on the diagonals.
fn wires(at: Vec2) -> F32 {
  weave = (vec2(at.x + at.y, at.x - at.y) / 1.5).map(fract) - 0.5
  min(abs(weave.x), abs(weave.y)) - 0.05
}
