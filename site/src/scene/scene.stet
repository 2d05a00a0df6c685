// Draws the whole picture, from far to near.
import browser
import gpu
import graphics { Frame }
import shading { Camera2d, black }
import ../dairy { Dairy }
import ../pot/time
import ./camera { View }
import ./copper
import ./curd
import ./mesh
import ./milk
import ./room
import ./shelf
import ./solids
import ./steam
import ./swirls
import ./thermometer
import ./tools

// `elapsed` is the seconds since the last frame.
pub fn draw(canvas: HTMLCanvasElement, dairy: Dairy, shown: Camera2d, elapsed: F32) {
  pot = dairy.pot
  var frame = Frame(canvas)
  view = View {
    camera: shown,
    pixel: shown.size.y / F32(frame.height),
    seconds: time.seconds(pot.tick),
  }

  protein = gpu.Buffer.of(pot.specks)
  looseness = 1 - pot.specks.sum(speck => speck.curdled) / F32(pot.specks.size)
  speck_map = milk.map_specks(edit frame, protein, looseness, view)
  curd_map = curd.map_body(edit frame, protein, view)
  swirl_map = swirls.advance(edit frame, pot, view.seconds, elapsed)
  flame = room.flame_for(pot.trend())
  frame.render_to_screen(black, (edit pass) => {
    pass.camera = shown
    pass.fill(pixel => {
      at = pixel.position_2d()
      empty_pot = copper.paint(room.color_at(at, flame, view), at, view)
        + room.flames(at, flame, view.seconds)
      milk.paint(empty_pot, at, speck_map.sample(pixel.uv), swirls.read(swirl_map, at), view)
    })

    shelf.draw(edit pass, dairy.on_shelf(), view)
    if pot.sieve.is_in_use() { mesh.draw(edit pass, pot.sieve.shape(), view) }
    tools.draw_rennet(edit pass, pot.rennet, looseness, view)
    milk.draw_droplets(edit pass, pot.droplets, view)
    curd.draw_body(edit pass, curd_map, view)
    curd.draw_web(edit pass, pot, view)
    solids.draw_specks(edit pass, protein, view)
    solids.draw_fat(edit pass, pot.beads, view)
    curd.draw_span(edit pass, pot, view)
    steam.draw(edit pass, pot.heat, view)
    thermometer.draw(edit pass, pot.heat, view)
    tools.draw(edit pass, dairy.hand, pot.rennet, view)
  })
}
