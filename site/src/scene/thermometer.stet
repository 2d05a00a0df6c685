// Draws the thermometer that hangs from the rim.
import gpu
import graphics { RenderPass }
import shading { Quad, Rgba, Vec2, abs, clamp, floor, rgb, vec2, white }
import ../pot/heat { Heat }
import ../pot/vessel
import ./camera { View }
import ./shapes

// The scale is described with its lowest mark at (0, 0), and that's here in the pot.
const foot = vec2(vessel.width - 3.5, 8)
const length: F32 = 14
const between_marks = length / 8

pub fn draw(edit pass: RenderPass, warmth: Heat, view: View) {
  level = F32(warmth.degrees() - heat.lowest) / (heat.highest - heat.lowest) * length
  pass.draw_quads(
    gpu.Buffer.of([level]),
    :alpha,
    _ => Quad { center: foot - vec2(0, 6), across: vec2(3, 0), down: vec2(0, 10) },
    (pixel, column) => color_at(pixel.position_2d() - foot, column, view),
  )
}

// It's an enamel plate in a brass frame, with a mark for every five degrees.
fn color_at(at: Vec2, level: F32, view: View) -> Rgba {
  plate = shapes.box(at, vec2(0, -6.1), vec2(1.4, 9), 1.2)
  clip = shapes.box(at, vec2(0, vessel.rim_y - foot.y), vec2(2.2, 0.5), 0.3)
  mark = clamp(floor(0.5 - at.y / between_marks), 0, 8)
  marks = shapes.box(at, vec2(0, -mark * between_marks), vec2(0.9, 0.07), 0)
  tube = shapes.rod(at, Vec2.zero(), vec2(0, -length), 0.36)
  bulb = vec2(0, 1.4)
  spirit = min(max(abs(at.x) - 0.3, max(-at.y - level, at.y - bulb.y)), (at - bulb).length() - 0.85)
  glint = shapes.hill(at - bulb + vec2(0.3, 0.35), 0.35)
  red = rgb(0.8, 0.02, 0.01).mix(white, glint * 0.7)
  rgb(0.4, 0.24, 0.04)
    .mix(rgb(0.9, 0.86, 0.74), view.cover(plate + 0.28))
    .mix(rgb(0.03, 0.03, 0.04), view.cover(marks))
    .mix(rgb(0.6, 0.68, 0.72), view.cover(tube))
    .mix(red, view.cover(spirit))
    .with_alpha(view.cover(min(plate, clip)))
}
