// Draws the whole picture, from far to near.
import browser
import gpu
import graphics { Frame }
import shading { Camera2d, black, rgb }
import ../pot/pot { Pot }
import ../pot/time
import ../pot/vessel
import ./camera { View }
import ./solids

pub fn draw(canvas: HTMLCanvasElement, pot: Pot, shown: Camera2d) {
  frame = Frame(canvas)
  view = View {
    camera: shown,
    pixel: shown.size.y / F32(frame.height),
    seconds: time.seconds(pot.tick),
  }

  frame.render_to_screen(black, (edit pass) => {
    pass.camera = shown
    pass.fill(pixel => if vessel.is_in_milk(pixel.position_2d()) {
      rgb(0.2, 0.3, 0.4)
    } else {
      black
    })

    solids.draw_specks(edit pass, gpu.Buffer.of(pot.specks), view)
    solids.draw_fat(edit pass, pot.beads, view)
  })
}
