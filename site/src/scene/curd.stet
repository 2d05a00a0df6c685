// Draws the curd: its soft body, the strands of its web, and the chain by which it's set.
import gpu
import graphics { Frame, RenderPass, Texture }
import shading {
  Quad, Rgb, Rgba, Vec2, mix, rgb, rgba, saturate, sin, smoothstep, transparent, vec2, vec3,
}
import ../pot/pot { Pot }
import ../pot/specks { Speck }
import ../pot/tugging
import ../pot/vessel
import ./camera { View }
import ./shapes

const body_reach: F32 = 1.7

// `age` runs from 0 to 1. For a bond it's the strength, and for a chain it's how far along it is.
data Strand { from: Vec2, to: Vec2, age: F32, tightness: F32 = 0 }

// A map of the picture, whose red is how thick the curd is, and whose green is that times its
// tightness.
pub fn map_body(edit frame: Frame, protein: gpu.Buffer<Speck>, view: View) -> Texture {
  (width, height) = (max(frame.width / 2, 1), max(frame.height / 2, 1))
  frame.render_to_texture(width, height, transparent, (edit pass) => {
    pass.camera = view.camera
    pass.draw_quads(
      protein,
      :sum,
      speck => Quad.square(speck.body.at, body_reach),
      (pixel, speck) => {
        reach = body_reach - speck.tightness * 0.75
        rgba(1, speck.tightness, 0, 0)
          * (shapes.hill(pixel.position_2d() - speck.body.at, reach) * speck.curdled)
      },
    )
  })
}

pub fn draw_body(edit pass: RenderPass, map: Texture, view: View) {
  pass.fill_with_alpha(:alpha, pixel => body_color(pixel.uv, map, view))
}

// The body is a wet jelly, which turns solid as it tightens.
fn body_color(uv: Vec2, map: Texture, view: View) -> Rgba {
  here = map.sample(uv)
  if here.r < 0.01 { return transparent }

  step = vec2(0.25, 0.25) / view.camera.size
  slope = vec2(
    height(map.sample(uv - vec2(step.x, 0)).r) - height(map.sample(uv + vec2(step.x, 0)).r),
    height(map.sample(uv - vec2(0, step.y)).r) - height(map.sample(uv + vec2(0, step.y)).r),
  )
  light = saturate(vec3(slope.x, slope.y, 0.4).normalize_or_zero().dot(shapes.toward_lamp))
  ivory =
    rgb(0.62, 0.34, 0.08).mix(rgb(1.1, 0.98, 0.7), light) + rgb(0.3, 0.3, 0.35) * light.powi(24)
  opacity = mix(
    smoothstep(0.05, 0.7, here.r) * 0.035,
    smoothstep(0.2, 0.4, here.r),
    smoothstep(0, 0.7, here.g / here.r),
  )
  ivory.with_alpha(opacity * view.cover(vessel.pot.distance(camera.place_at(view.camera, uv))))
}

// Thick curd levels off, so that a piece is only rounded at its edges.
fn height(thickness: F32) -> F32 { 1 - (thickness * -1.1).exp() }

pub fn draw_web(edit pass: RenderPass, pot: Pot, view: View) {
  strands = pot.web.bonds.map(bond => Strand {
    from: pot.specks[bond.a].body.at,
    to: pot.specks[bond.b].body.at,
    age: tugging.strength(bond, pot.tick),
    tightness: pot.specks[bond.a].tightness,
  })

  pass.draw_quads(
    gpu.Buffer.of(strands),
    :alpha,
    strand => Quad.stroke(strand.from, strand.to, 0.35),
    (pixel, strand) => bond_color(pixel.position_2d(), strand, view),
  )
}

// A bond flashes as it forms and thickens as it strengthens, and it's thinnest in the middle.
fn bond_color(at: Vec2, strand: Strand, view: View) -> Rgba {
  from_end = min((at - strand.from).length(), (at - strand.to).length())
  flash = smoothstep(0.04, 0, strand.age) * smoothstep(0.01, 0, strand.tightness)
  radius = mix(0.035, 0.085, strand.age) + smoothstep(0.55, 0, from_end) * 0.13 + flash * 0.07
  rgb(1, 0.93, 0.76)
    .mix(rgb(1, 0.25, 0.35), flash)
    .with_alpha(
      view.cover(shapes.rod(at, strand.from, strand.to, radius))
        * (1 - smoothstep(0.1, 0.7, strand.tightness) * 0.85)
    )
}

// Lights the chain that reaches from wall to wall, with pulses that run along it.
pub fn draw_span(edit pass: RenderPass, pot: Pot, view: View) {
  chain = pot.web.span else return
  links = List.filled_by(chain.size - 1, k => Strand {
    from: pot.specks[chain[k]].body.at,
    to: pot.specks[chain[k + 1]].body.at,
    age: F32(k) / F32(chain.size),
  })

  pass.draw_quads(
    gpu.Buffer.of(links),
    :alpha,
    link => Quad.stroke(link.from, link.to, 0.9),
    (pixel, link) => {
      distance = shapes.rod(pixel.position_2d(), link.from, link.to, 0.17)
      pulse = saturate(sin(link.age * 8 + view.seconds * 2.5)).powi(4)
      halo = smoothstep(0.7, -0.2, distance) * (0.15 + pulse * 0.4)
      rgb(0, 0.45, 0.9).mix(rgb(0.2, 0.9, 1), pulse).with_alpha(max(view.cover(distance), halo))
    },
  )
}
