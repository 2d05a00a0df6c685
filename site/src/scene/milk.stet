// Draws the liquid. It's as cloudy as the loose specks in it make it.
import gpu
import graphics { Frame, RenderPass, Texture }
import shading { Quad, Rgb, Rgba, Vec2, exp, noise, rgb, rgba, saturate, sin, smoothstep, vec2 }
import ../pot/droplets { Droplet }
import ../pot/specks { Speck }
import ../pot/vessel
import ./camera { View }
import ./copper
import ./shapes

const cloud_reach: F32 = 3.4

// A map of the picture, whose red is how cloudy the liquid is. That goes by the loose specks near
// each pixel, and by `looseness`, which is the share of all the specks that are loose.
pub fn map_specks(
  edit frame: Frame,
  protein: gpu.Buffer<Speck>,
  looseness: F32,
  view: View,
) -> Texture {
  (width, height) = (max(frame.width / 4, 1), max(frame.height / 4, 1))
  frame.render_to_texture(width, height, rgba(looseness * looseness * 3, 0, 0, 0), (edit pass) => {
    pass.camera = view.camera
    pass.draw_quads(
      protein,
      :sum,
      speck => Quad.square(speck.body.at, cloud_reach),
      (pixel, speck) => rgba((1 - speck.curdled) * (0.12 + looseness * 0.8), 0, 0, 0)
        * shapes.hill(pixel.position_2d() - speck.body.at, cloud_reach),
    )
  })
}

// Paints the liquid over the color that's behind it. `nearby` and `swirl` are from the maps
// of the specks and the swirls.
pub fn paint(behind: Rgb, at: Vec2, nearby: Rgba, swirl: Rgba, view: View) -> Rgb {
  down = at.y + 0.2 + sin(at.x * 0.5 + view.seconds * 1.3) * sin(at.x * 0.21 - view.seconds) * 0.14
  wet = view.cover(max(-down, vessel.pot.distance(at)))
  if wet == 0 { return behind }

  milk = rgb(0.74, 0.74, 0.7)
    .mix(rgb(0.36, 0.46, 0.6), saturate(at.y / vessel.depth * 0.6 + 0.2 + swirl.b * 0.9))
  liquid = whey(at, view.seconds)
    .mix(milk, 1 - exp(nearby.r * -0.4))
    .mix(rgb(0.85, 0.1, 0.3), (1 - exp(-swirl.r)) * saturate(nearby.r / 5) * 0.9)
  shade = 0.6 + 0.4 * smoothstep(0.5, -3, vessel.pot.distance(at))
  behind.mix(liquid * shade + rgb(0.4, 0.4, 0.3) * smoothstep(0.35, 0, down), wet)
}

// Whey is clear and a greenish gold, so lamplight slants through it to the far wall.
fn whey(at: Vec2, seconds: F32) -> Rgb {
  slant = at.x - at.y * 0.45
  beams = noise(vec2(slant * 0.22, seconds * 0.25)) * noise(vec2(slant * 0.6, seconds * 0.4 + 7))
  light = exp(at.y * -0.055) * (0.75 + beams * 0.9)
  rgb(0.004, 0.04, 0.03)
    + rgb(0.1, 0.22, 0.04) * light
    + rgb(0.3, 0.13, 0.02) * (light * light)
    + copper.far_wall(at) * 0.03
}

pub fn draw_droplets(edit pass: RenderPass, droplets: [Droplet], view: View) {
  pass.draw_quads(
    gpu.Buffer.of(droplets),
    :alpha,
    droplet => Quad.square(droplet.body.at, 0.9),
    (pixel, droplet) => {
      tail = droplet.body.at.mix(droplet.body.was, 4)
      outline = shapes.rod(pixel.position_2d(), droplet.body.at, tail, 0.2)
      rgb(0.62, 0.72, 0.16)
        .mix(rgb(0.95, 1, 0.6), smoothstep(-0.15, 0, outline))
        .with_alpha(view.cover(outline) * smoothstep(1, 0.4, droplet.age) * 0.8)
    },
  )
}
