// Draws the tool in the hand. Each is described standing upright, with its working end at (0, 0).
import gpu
import graphics { RenderPass }
import shading { Quad, Rgba, Vec2, abs, clamp, direction, noise, rgb, sin, smoothstep, vec2, white }
import ../hand { Hand, Stroke }
import ../pot/rennet { Rennet }
import ./camera { View }
import ./shapes

const rennet_color = rgb(0.75, 0.03, 0.22)
const dead_color = rgb(0.09, 0.085, 0.08)

// `turn` is the direction of the tool's own x axis.
data Pose { tip: Vec2, turn: Vec2 }

fn Pose.quad(self) -> Quad {
  Quad {
    center: @tip + vec2(0, -19).rotate(@turn),
    across: @turn * 3,
    down: @turn.perpendicular() * 23,
  }
}

fn Pose.local(self, at: Vec2) -> Vec2 { (at - @tip).rotate(vec2(@turn.x, -@turn.y)) }

// A tool leans as it moves.
fn pose_of(hand: Hand) -> Pose {
  lean = clamp(hand.velocity.x * 0.004, -0.2, 0.2)
  match hand.tool {
    :dropper => Pose { tip: rennet.dropper_tip(hand.at), turn: direction(0.25 + lean) }
    :spoon => Pose { tip: hand.at, turn: direction(0.3 + lean) }
    :knife => Pose { tip: hand.at, turn: direction(0.12 - lean) }
  }
}

pub fn draw(edit pass: RenderPass, hand: Hand, agent: Rennet, view: View) {
  draw_strokes(edit pass, hand.strokes, view)
  (tool, fullness) = (hand.tool, F32(agent.drops_left) / F32(rennet.drops_per_batch))
  squeeze: F32 = if hand.is_pressed { 0.4 } else { 0 }
  pass.draw_quads(
    gpu.Buffer.of([pose_of(hand)]),
    :alpha,
    pose => pose.quad(),
    (pixel, pose) => {
      at = pose.local(pixel.position_2d())
      match tool {
        :dropper => dropper(at, fullness, squeeze, view)
        :spoon => spoon(at, view)
        :knife => knife(at, view)
      }
    },
  )
}

fn dropper(at: Vec2, fullness: F32, squeeze: F32, view: View) -> Rgba {
  half_width = 0.25 + 0.6 * smoothstep(0, -3, at.y)
  tube = max(abs(at.x) - half_width, abs(at.y + 4.5) - 4.5)
  filled = view.cover(max(tube + 0.16, -at.y - fullness * 8))
  glint = smoothstep(0.25, 0, abs(at.x / half_width + 0.45))
  glass = rgb(0.6, 0.75, 0.8)
    .mix(rennet_color, filled)
    .mix(white, glint * 0.6)
    .with_alpha(view.cover(tube) * max(filled, 0.25 + 0.6 * smoothstep(-0.25, 0, tube)))

  bulb = min(
    shapes.ellipse(at, vec2(0, -11.3), vec2(1.6 - squeeze, 2.4)),
    shapes.box(at, vec2(0, -9), vec2(1.25, 0.5), 0.25),
  )
  light = shapes.ball_light((at - vec2(0, -11)) / vec2(1.7, 3))
  rubber = rgb(0.5, 0.07, 0.03) * (0.2 + light) + white * (light.powi(20) * 0.35)
  if bulb < view.pixel { rubber.with_alpha(view.cover(bulb)) } else { glass }
}

fn spoon(at: Vec2, view: View) -> Rgba {
  bowl = shapes.ellipse(at, Vec2.zero(), vec2(2.4, 3.3))
  handle = shapes.rod(at, vec2(0, -2), vec2(0, -40), 0.55 + 0.7 * smoothstep(-5.5, -1, at.y))
  hollow = smoothstep(-0.25, -0.55, bowl)
  light = shading.mix(
    0.85 - clamp(at.x, -0.6, 0.6) * 0.45,
    0.3 + shapes.ball_light(at / vec2(-2.6, -3.6)) * 0.6,
    hollow,
  )
  wood = rgb(0.5, 0.24, 0.08).mix(rgb(0.68, 0.4, 0.16), noise(at * vec2(4, 0.25)))
  (wood * light).with_alpha(view.cover(min(bowl, handle)))
}

fn knife(at: Vec2, view: View) -> Rgba {
  breadth = 2.4 * (1 - smoothstep(-9, 9, at.y) * 2)
  blade = max(max(at.x, -at.x - breadth), abs(at.y + 11) - 11)
  edge = smoothstep(0.6, 0.45, at.x + breadth)
  steel =
    rgb(0.36, 0.42, 0.5) * (0.85 + sin(at.y * 0.45 + at.x * 0.8) * 0.35) + white * (edge * 0.45)

  handle = shapes.box(at, vec2(-0.95, -26.5), vec2(1.05, 4.7), 0.7)
  rivet = vec2(at.x + 0.95, abs(at.y + 26.5) - 2.4).length() - 0.28
  wood = (rgb(0.16, 0.04, 0.02) * (0.3 - at.x * 0.6)).mix(rgb(0.9, 0.65, 0.25), view.cover(rivet))
  steel.mix(wood, view.cover(handle - view.pixel)).with_alpha(view.cover(min(blade, handle)))
}

// The knife leaves a bright line, which soon closes.
fn draw_strokes(edit pass: RenderPass, strokes: [Stroke], view: View) {
  pass.draw_quads(
    gpu.Buffer.of(strokes),
    :alpha,
    stroke => Quad.stroke(stroke.from, stroke.to, 0.5),
    (pixel, stroke) => {
      outline =
        shapes.rod(pixel.position_2d(), stroke.from, stroke.to, stroke.freshness() * 0.35 - 0.05)
      rgb(0.8, 0.95, 1).with_alpha(view.cover(outline))
    },
  )
}

// The motes fade from sight as they run out of loose specks to work on. Dead ones are gray
// crosses.
pub fn draw_rennet(edit pass: RenderPass, agent: Rennet, looseness: F32, view: View) {
  opacity = min(0.1 + looseness * 2, 1)
  pass.draw_quads(
    gpu.Buffer.of(agent.dead_motes),
    :alpha,
    mote => Quad.square(mote.at, 0.6),
    (pixel, mote) => dead_color.with_alpha(
      view.cover(
        shapes.rod((pixel.position_2d() - mote.at).abs(), Vec2.zero(), vec2(0.24, 0.24), 0.08)
      ) * opacity
    ),
  )
  pass.draw_quads(
    gpu.Buffer.of(agent.motes),
    :alpha,
    mote => Quad.square(mote.at, 0.4),
    (pixel, mote) => rennet_color.with_alpha(
      view.cover((pixel.position_2d() - mote.at).length() - 0.14) * opacity
    ),
  )
  pass.draw_quads(
    gpu.Buffer.of(agent.drops),
    :alpha,
    drop => Quad.square(drop.at, 1.5),
    (pixel, drop) => drop_color(pixel.position_2d() - drop.at, drop.is_dead, view),
  )
}

fn drop_color(at: Vec2, is_dead: Bool, view: View) -> Rgba {
  outline = shapes.rod(at, Vec2.zero(), vec2(0, -1.3), 0.6 * smoothstep(-1.5, 0.1, at.y))
  color = if is_dead { dead_color } else { rennet_color }
  color.mix(white, shapes.ball_light(at * 2).powi(12) * 0.8).with_alpha(view.cover(outline))
}
