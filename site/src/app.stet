// The page.
import browser
import gpu
import graphics
import ./pot/pot { Pot }
import ./pot/time
import ./scene/camera
import ./scene/scene

var screen: HTMLCanvasElement? = none
var has_gpu: Bool? = none

// A browser may take its GPU away, as after a long sleep, and then have none for a while.
task find_gpu {
  loop {
    @has_gpu = await gpu.start()
    if @has_gpu == true {
      await gpu.lost()
      @has_gpu = none
    }

    await sleep(2s)
  }
}

task play {
  run while @has_gpu == true and @screen is some(canvas)

  var pot = Pot(1)
  var last_frame = await Window.next_frame(), ticks_due = 0.25
  loop {
    now = await Window.next_frame()

    // A hidden tab gets no frames, so the gap is limited.
    ticks_due = min(ticks_due + (now - last_frame) * F64(time.ticks_per_second) / 1000.0, 4.25)
    last_frame = now
    while ticks_due >= 1.0 {
      pot.step()
      ticks_due -= 1.0
    }

    graphics.resize_to_display(canvas)
    scene.draw(canvas, pot, camera.frame(F32(canvas.width) / F32(max(canvas.height, 1))))
  }
}

view Page() {
  <main>
    <canvas role="img" aria-label="A pot of milk" on.mount={@screen = element}></canvas>
    if @has_gpu == false { <p>"This page needs WebGPU."</p> }
  </main>
}
