// Draws what stands on the shelf: a milk jug, the latest cheeses, and a mouse that comes for them.
// Each is described with the middle of its base at (0, 0).
import gpu
import graphics { RenderPass }
import shading {
  Quad, Rgb, Rgba, Vec2, abs, black, clamp, floor, fract, noise, rgb, saturate, sin, smoothstep,
  sqrt, vec2,
}
import ../cheese { Cheese, Kind }
import ./camera { View }
import ./room { shelf_y }
import ./shapes

const places = 5

// `holes` runs from 0 for none to 1 for the largest.
data Wheel { base: Vec2, half_size: Vec2, rind: Rgb, paste: Rgb, holes: F32 }

table rind_of(kind: Kind) -> Rgb {
  :crumbs => rgb(0.7, 0.62, 0.45)
  :lean   => rgb(0.3, 0.25, 0.2)
  :fresh  => rgb(0.95, 0.93, 0.85)
  :brie   => rgb(0.85, 0.85, 0.82)
  :gouda  => rgb(0.65, 0.03, 0.02)
  :alpine => rgb(0.55, 0.24, 0.03)
}

fn place(index: Int) -> Vec2 { vec2(14 + F32(index) * 10.2, shelf_y) }

// A heavier cheese is larger, and a richer one is yellower.
fn wheel_of(made: Cheese, base: Vec2) -> Wheel {
  area = F32(made.grams) / 115
  half_width = min(sqrt(area) * 1.35, 4.8)
  richness = F32(made.fat_kept) / 100 * saturate(F32(85 - made.moisture) / 45)
  Wheel {
    base,
    half_size: vec2(half_width, area / half_width),
    rind: rind_of(made.kind),
    paste: rgb(0.92, 0.86, 0.66).mix(rgb(1, 0.6, 0.06), richness),
    holes: if made.kind == :alpine { 1 } else { 0.3 },
  }
}

pub fn draw(edit pass: RenderPass, made: [Cheese], view: View) {
  kept = made.filter(one => one.grams > 0)
  latest = kept[max(kept.size - places, 0)..]
  wheels = List.filled_by(latest.size, k => wheel_of(latest[k], place(k)))
  pass.draw_quads(
    gpu.Buffer.of([vec2(4.5, shelf_y)]),
    :alpha,
    base => quad_on(base),
    (pixel, base) => jug(pixel.position_2d() - base, view),
  )
  if wheels.is_empty() { return }

  pass.draw_quads(
    gpu.Buffer.of(wheels),
    :alpha,
    wheel => quad_on(wheel.base),
    (pixel, wheel) => wheel.color_at(pixel.position_2d() - wheel.base, view),
  )
  pass.draw_quads(
    gpu.Buffer.of([place(wheels.size) - vec2(2, 0)]),
    :alpha,
    base => quad_on(base),
    (pixel, base) => mouse(pixel.position_2d() - base, view),
  )
}

fn quad_on(base: Vec2) -> Quad { Quad.square(base - vec2(0, 6), 6) }

// A wedge has been cut from the front of the wheel, which shows two faces of its paste.
fn Wheel.color_at(self, at: Vec2, view: View) -> Rgba {
  outline = shapes.box(at, vec2(0, -@half_size.y), @half_size, @half_size.y * 0.6)
  across = at.x / @half_size.x
  light = shapes.ball_light(vec2(across * 0.9, (at.y / @half_size.y + 1) * 0.6))
  outside = @rind * (0.25 + light * 0.75 + noise(at * 3) * 0.12)

  lattice = at.rotate(vec2(0.75, 0.4))
  hole = view.cover(
    (lattice.map(fract) - 0.5).length() - noise(lattice.map(floor) + @base) * @holes * 0.45
  )
  inside = @paste.mix(@paste * rgb(0.6, 0.45, 0.25), hole) * (0.8 + 0.2 * view.cover(0.5 - at.x))
  is_cut_away = view.cover(max(outline + 0.3, abs(at.x - 0.5) - @half_size.x * 0.5))
  outside.mix(inside, is_cut_away).with_alpha(view.cover(outline))
}

fn jug(at: Vec2, view: View) -> Rgba {
  half_width = 2 + 0.55 * sin(0.25 - at.y * 0.75)
  spout = smoothstep(-5.5, -7.8, at.y) * smoothstep(0, 1, at.x)
  belly = max(abs(at.x) - half_width - spout, abs(at.y + 3.7) - 3.7)
  handle = abs(shapes.ellipse(at, vec2(-2, -4.4), vec2(1.7, 2))) - 0.26
  stripes = view.cover(max(abs(at.y + 2.6) - 1.5, abs(fract(at.y) - 0.4) - 0.25))
  light = shapes.ball_light(vec2(clamp(at.x / half_width, -1, 1) * 0.9, -0.3))
  (
    rgb(0.85, 0.8, 0.68).mix(rgb(0.05, 0.16, 0.45), stripes * view.cover(belly))
      * (0.2 + light * 0.85)
  ).with_alpha(view.cover(min(belly, handle)))
}

// It sniffs at the newest cheese, and its tail waves.
fn mouse(at: Vec2, view: View) -> Rgba {
  sniff = sin(view.seconds * 11) * saturate(sin(view.seconds * 0.9)) * 0.1
  nose = vec2(-2.9, -1.6 + sniff + sin(view.seconds * 0.9) * 0.3)
  head = shapes.rod(at, nose, vec2(-1, -1.4), 0.12 + 0.7 * smoothstep(-3.2, -1.2, at.x))
  body = min(head, shapes.ellipse(at, vec2(0.2, -1), vec2(1.7, 1.35)))
  wave = vec2(0, sin(at.x * 1.6 - view.seconds * 2) * 0.25)
  tail = shapes.rod(at + wave, vec2(1.5, -0.5), vec2(4.6, -1.2), 0.09)
  ear = (at - vec2(-1, -2.5)).length() - 0.75
  bare = min(min(ear + 0.22, (at - nose).length() - 0.2), max(tail, -body))
  fur = rgb(0.36, 0.3, 0.26)
    * (0.4 + shapes.ball_light((at + vec2(0.3, 0.8)) / vec2(3.5, 2.8)) * 0.7)
  fur
    .mix(rgb(0.8, 0.38, 0.36), view.cover(bare))
    .mix(black, view.cover((at - nose.mix(vec2(-1, -1.8), 0.5)).length() - 0.14))
    .with_alpha(view.cover(min(min(body, ear), bare)))
}
