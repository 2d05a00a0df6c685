// Streaks that show how the liquid moves. They're kept in a map of the pot, which the current
// carries along from frame to frame. Its red is the stain of rennet, and its blue is streaks of
// cream.
import gpu
import graphics { Frame, Texture }
import shading { Camera2d, Quad, Rgba, Vec2, exp, mix, noise, rgba, smoothstep, vec2 }
import ../pot/flow
import ../pot/pot { Pot }
import ../pot/vessel

const size = vec2(vessel.width, vessel.depth)

pub fn read(map: Texture, at: Vec2) -> Rgba { map.sample(at / size) }

// `elapsed` is the seconds since the last frame.
pub fn advance(edit frame: Frame, pot: Pot, seconds: F32, elapsed: F32) -> Texture {
  velocities = gpu.Buffer.of(pot.flow.velocities)
  stain_kept: F32 = if pot.rennet.has_had_live_motes { exp(elapsed * -0.9) } else { 0 }
  frame.render_to_persistent_texture(0, 528, 264, (edit pass, before) => {
    pass.camera = Camera2d { top_left: Vec2.zero(), size }
    pass.fill_with_alpha(:replace, pixel => {
      at = pixel.position_2d()
      carried = read(before, at - flow.interpolate(velocities.items(), at) * elapsed)
      cream = smoothstep(0.35, 0.65, noise(at * 0.3 + vec2(seconds * 0.05, 0))) - 0.5
      rgba(carried.r * stain_kept, 0, mix(carried.b, cream, elapsed * 0.4), 1)
    })

    pass.draw_quads(
      gpu.Buffer.of(pot.rennet.motes),
      :sum,
      mote => Quad.square(mote.at, 0.9),
      (pixel, _) => rgba(smoothstep(0.5, 0, (pixel.uv - 0.5).length()) * elapsed * 3, 0, 0, 0),
    )
  })
}
