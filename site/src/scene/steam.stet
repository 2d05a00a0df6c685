// Draws the steam over a hot pot.
import gpu
import graphics { RenderPass }
import shading { Quad, Rgba, Vec2, abs, noise, rgb, sin, smoothstep, vec2 }
import ../pot/heat { Heat }
import ../pot/vessel
import ./camera { View }

const middle = vessel.width / 2
const height: F32 = 22

pub fn draw(edit pass: RenderPass, warmth: Heat, view: View) {
  overheat = heat.overheat(warmth.degrees())
  if overheat == 0 { return }

  pass.draw_quads(
    gpu.Buffer.of([0.3 + F32(overheat) * 0.025]),
    :alpha,
    _ => Quad {
      center: vec2(middle, -height / 2),
      across: vec2(middle, 0),
      down: vec2(0, height / 2),
    },
    (pixel, thickness) => wisps(pixel.position_2d(), thickness, view.seconds),
  )
}

// They sway more as they rise, and thin out.
fn wisps(at: Vec2, thickness: F32, seconds: F32) -> Rgba {
  swayed = at.x + sin(at.y * 0.35 + seconds * 1.4 + at.x * 0.15) * at.y * 0.12
  rising = vec2(swayed * 0.28, (at.y + seconds * 5) * 0.09)
  cloud = smoothstep(0.4, 0.9, noise(rising) * 0.7 + noise(rising * 2.3) * 0.3)
  fade = smoothstep(0, -1.5, at.y) * smoothstep(-height, 0, at.y).powi(2)
    * smoothstep(middle, middle - 6, abs(at.x - middle))
  rgb(0.9, 0.92, 0.95).with_alpha((cloud + 0.08) * fade * thickness)
}
