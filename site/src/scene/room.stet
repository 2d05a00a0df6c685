// Draws the dairy behind the pot: a tiled wall, a shelf, and a stove on a bench.
import shading { Rgb, Vec2, abs, cos, exp, floor, fract, noise, rgb, sin, smoothstep, vec2 }
import ../pot/heat { Trend }
import ../pot/vessel
import ./camera { View }
import ./shapes

pub const shelf_y: F32 = -13
const bench_y: F32 = 38.5
const middle = vessel.width / 2
const tile_size: F32 = 7.5

// How high the burner is turned.
pub table flame_for(trend: Trend) -> F32 {
  :cooling => 0
  :holding => 1
  :warming => 2
}

pub fn color_at(at: Vec2, flame: F32, view: View) -> Rgb {
  shelf = shapes.box(at, vec2(middle, shelf_y + 0.6), vec2(34, 0.6), 0.2)
  furnished = (tiles(at) * wall_shadows(at))
    .mix(wood(at) * 0.45, view.cover(brackets(at)))
    .mix(wood(at) * (1 + smoothstep(0.35, 0, at.y - shelf_y)), view.cover(shelf))
    .mix(bench(at), view.cover(bench_y - at.y))
    .mix(rgb(0.012, 0.012, 0.015), view.cover(trivet(at)))
  furnished * lamplight(at, flame)
}

fn lamplight(at: Vec2, flame: F32) -> Rgb {
  lamp = exp(-(at - vec2(12, -16)).length_squared() / 2600)
  stove = exp(-((at - vec2(middle, 37)) / vec2(30, 5)).length_squared())
  rgb(0.2, 0.26, 0.34) + rgb(1.5, 1.15, 0.75) * lamp + rgb(0.7, 0.6, 0.7) * (stove * flame)
}

// Glazed tiles, each a little different, with a flower painted where four of them meet.
fn tiles(at: Vec2) -> Rgb {
  tile = (at / tile_size).map(floor)
  within = (at / tile_size).map(fract) - 0.5
  edge = shapes.box(within, Vec2.zero(), vec2(0.49, 0.49), 0.04)
  mottle = 0.65 + noise(tile * 7.3) * 0.45 + noise(at * 0.4 + tile * 3) * 0.3
  bevel = smoothstep(-0.05, 0, edge) * -(within.x + within.y)

  corner = vec2(0.5, 0.5) - within.abs()
  petal =
    shapes.ellipse(vec2(corner.x + corner.y, corner.x - corner.y), vec2(0.19, 0), vec2(0.14, 0.055))
  glaze = rgb(0.016, 0.045, 0.07).mix(rgb(0.05, 0.1, 0.125), smoothstep(0.008, -0.008, petal))
  (glaze * (mottle + bevel)).mix(rgb(0.008, 0.014, 0.02), smoothstep(-0.012, 0.004, edge))
}

fn wall_shadows(at: Vec2) -> F32 {
  pot = shapes.box(at, vec2(middle + 3, 19), vec2(middle + 1, 20), 6)
  shelf = shapes.box(at, vec2(middle + 1, shelf_y + 2), vec2(34, 0.8), 0.5)
  (0.35 + 0.65 * smoothstep(-2, 4, pot)) * (0.45 + 0.55 * smoothstep(-1, 1.6, shelf))
}

fn wood(at: Vec2) -> Rgb {
  grain = noise(vec2(at.x * 0.06, at.y * 2.5 + noise(at * 0.12) * 3))
  rgb(0.12, 0.05, 0.018).mix(rgb(0.25, 0.12, 0.045), grain * 0.7 + noise(at * vec2(0.4, 8)) * 0.3)
}

// Each bracket is a block with a quarter circle sawn out of it.
fn brackets(at: Vec2) -> F32 {
  local = vec2(abs(at.x - middle) - 28, at.y - shelf_y - 2.6)
  max(shapes.box(local, Vec2.zero(), vec2(1.5, 1.6), 0.1), 2.4 - (local - vec2(-1.6, 1.6)).length())
}

fn bench(at: Vec2) -> Rgb {
  down = at.y - bench_y
  plank = floor(down / 5.5)
  seam = smoothstep(0, 0.04, fract(down / 5.5)) * smoothstep(1, 0.96, fract(down / 5.5))
  wood(at + vec2(plank * 40, 0)) * (0.25 + 0.55 * seam + smoothstep(0.9, 0, down))
}

// An iron stand, with a foot at each end and the burner between them.
fn trivet(at: Vec2) -> F32 {
  local = vec2(abs(at.x - middle), at.y)
  foot = shapes.rod(local, vec2(25, vessel.depth + 1), vec2(27.5, bench_y - 0.4), 0.7)
  min(foot, shapes.box(local, vec2(0, bench_y - 0.4), vec2(21, 0.6), 0.4))
}

// The light that the flames add. Tall ones lick the pot's copper, but stop short of the milk.
pub fn flames(at: Vec2, height: F32, seconds: F32) -> Rgb {
  jet = floor((at.x - middle) / 2)
  if height == 0 or abs(jet + 0.5) > 10 or at.y > 37.5 or at.y < vessel.depth {
    return rgb(0, 0, 0)
  }

  up = (37.5 - at.y) / ((1.7 + noise(vec2(jet * 3, seconds * 5)) * 1.2) * height)
  across = fract((at.x - middle) / 2) - 0.5 + sin(seconds * 6 + jet * 2) * up * 0.05
  flame =
    smoothstep(0.08, -0.12, abs(across) - (0.2 + height * 0.1) * cos(min(up, 1.5) * 2.1 - 0.5))
  rgb(0.08, 0.3, 1).mix(rgb(1, 0.45, 0.12), smoothstep(0.45, 1, up)) * flame
}
