// Draws the copper pot, as if its near half had been sawn off.
import shading { Rgb, Vec2, abs, exp, noise, rgb, sin, smoothstep, vec2 }
import ../pot/vessel
import ./camera { View }
import ./shapes

const thickness: F32 = 1.2
const middle = vessel.width / 2

// `shine` is about 0 in the shadows, and 1 in the highlights.
fn metal(shine: F32) -> Rgb {
  rgb(0.08, 0.018, 0.008) + rgb(0.7, 0.2, 0.06) * shine + rgb(0.3, 0.4, 0.3) * shine.powi(4)
}

// The inside of the far wall, which has been hammered into shape.
pub fn far_wall(at: Vec2) -> Rgb {
  across = (at.x - middle) / middle + (noise(at * 1.1) - 0.5) * 0.12
  metal(0.1 + exp(-(across - 0.45).powi(2) * 14) * 0.5 + exp(-(across + 0.6).powi(2) * 40) * 0.25)
}

// Paints the empty pot over the color that's behind it.
pub fn paint(behind: Rgb, at: Vec2, view: View) -> Rgb {
  outward = vessel.pot.distance(at)
  below_rim = view.cover(vessel.rim_y - at.y)
  sawn_edge =
    metal(sin(outward / thickness * 2.6 + 0.3) * (0.55 + 0.2 * sin(at.x * 0.13 - at.y * 0.2)))
  rim = shapes.rod(at, vec2(-1.2, vessel.rim_y), vec2(vessel.width + 1.2, vessel.rim_y), 0.7)
  rim_shine = smoothstep(0.9, 0, abs(at.y - vessel.rim_y + 0.25)) * (0.7 + 0.25 * sin(at.x * 0.16))
  handle = abs(shapes.box(vec2(abs(at.x - middle), at.y), vec2(middle, 4), vec2(4, 3.6), 2.6)) - 0.5
  behind
    .mix(metal(handle * -1.3), view.cover(handle))
    .mix(sawn_edge, view.cover(outward - thickness) * below_rim)
    .mix(far_wall(at) * smoothstep(-1, 2.5, at.y - vessel.rim_y), view.cover(outward) * below_rim)
    .mix(metal(rim_shine), view.cover(rim))
}
