// Draws the protein and the fat.
import gpu
import graphics { RenderPass }
import shading { Quad, Rgba, Vec2, cos, rgb, smoothstep, white }
import ../pot/fat { Bead }
import ../pot/specks { Speck }
import ./camera { View }
import ./shapes

data Ball { at: Vec2, radius: F32, has_escaped: Bool }

pub fn draw_specks(edit pass: RenderPass, protein: gpu.Buffer<Speck>, view: View) {
  pass.draw_quads(
    protein,
    :alpha,
    speck => Quad.square(speck.body.at, 0.6),
    (pixel, speck) => speck_color(pixel.position_2d(), speck, view),
  )
}

// A speck blushes when it meets rennet, and grows burrs as it turns sticky.
fn speck_color(at: Vec2, speck: Speck, view: View) -> Rgba {
  offset = at - speck.body.at
  blush = smoothstep(0, 0.12, speck.stickiness) * (1 - speck.curdled)
  burrs = cos(offset.y.atan2(offset.x) * 5 + speck.body.at.x * 3) * 0.07 + 0.06
  color = white.mix(rgb(1, 0.95, 0.8), speck.curdled).mix(rgb(1, 0.36, 0.36), blush)
    * (0.85 + shapes.ball_light(offset * 3) * 0.25)
  color.with_alpha(
    view.cover(offset.length() - 0.23 - burrs * blush) * (1 - speck.tightness * speck.curdled * 0.9)
  )
}

pub fn draw_fat(edit pass: RenderPass, beads: [Bead], view: View) {
  pass.draw_quads(
    gpu.Buffer.of(beads.map(bead => Ball {
      at: bead.body.at,
      radius: bead.radius,
      has_escaped: bead.hold is :escaped,
    })),
    :alpha,
    ball => Quad.square(ball.at, ball.radius * 2.2),
    (pixel, ball) => bead_color(pixel.position_2d(), ball, view),
  )
}

// A bead is a little lens, so it glints toward the lamp and glows on the far side. One that has
// escaped has a halo, to catch the eye.
fn bead_color(at: Vec2, ball: Ball, view: View) -> Rgba {
  offset = (at - ball.at) / ball.radius
  gold = rgb(1, 0.56, 0.03).mix(rgb(0.62, 0.22, 0.005), smoothstep(0.55, 1, offset.length()))
  glow = rgb(0.3, 0.3, 0.08) * shapes.ball_light(offset * -1.3).powi(4)
  glint = smoothstep(0.93, 0.99, shapes.ball_light(offset * 1.4))
  covered = view.cover((offset.length() - 1) * ball.radius)
  halo: F32 = if ball.has_escaped { shapes.hill(offset, 2.2) * 0.7 } else { 0 }
  rgb(1, 0.6, 0.05)
    .mix((gold + glow).mix(white, glint * 0.85), covered)
    .with_alpha(max(covered, halo))
}
