// Runs the dairy. Its state is all on the CPU, so it outlasts a GPU that's lost.
import browser
import gpu
import graphics
import shading { Vec2, vec2 }
import ./cheese { Cheese }
import ./dairy { Dairy }
import ./hand { Act, Tool }
import ./heading { Heading }
import ./maker { Recipe }
import ./pace { Pace }
import ./pot/heat { Degrees }
import ./pot/time
import ./report { Report }
import ./scene/camera
import ./scene/scene

// Figures that changed at every frame would be too quick to read.
const ticks_between_figures = 10

pub var has_gpu: Bool? = none
pub var tool = Tool.dropper
pub var dial: Degrees = heat.usual
pub var recipe: Recipe? = none
pub var made: List<Cheese> = []

// The reports that the notebook takes its words and its figures from. Each lags in its own way, so
// either may be the older.
pub var words: Report? = none
pub var figures: Report? = none

var screen: HTMLCanvasElement? = none
var pot_frame: HTMLDivElement? = none
var shown = camera.frame(1, 1)
var waiting_acts: List<Act> = [:watch]

pub fn draw_on(canvas: HTMLCanvasElement) { @screen = canvas }

// The pot is drawn to fit this box, which is the top of the canvas or all of it.
pub fn frame_pot_in(box: HTMLDivElement) { @pot_frame = box }

// The act is performed at the next frame.
pub fn perform(act: Act) { @waiting_acts.push(act) }

// `dial` can't wait for the next frame, or the slider would be put back under the pointer.
pub fn turn_dial(to: Degrees) {
  @dial = to
  perform(:turn_dial(to))
}

// The place in the dairy that's under a pointer on the canvas.
pub fn place_of(event: PointerEvent) -> Vec2 {
  camera.place_at(
    @shown,
    vec2(F32(event.x / max(event.width, 1.0)), F32(event.y / max(event.height, 1.0))),
  )
}

// A browser may take its GPU away, as after a long sleep, and then have none for a while.
task find_gpu {
  loop {
    @has_gpu = await gpu.start()
    if @has_gpu == true {
      await gpu.lost()
      @has_gpu = none
    }

    await sleep(2s)
  }
}

task play {
  var dairy = Dairy(Random.below(1_000_000))
  var heading = Heading(dairy)
  (@words, @figures) = (heading.report, heading.report)
  var pace = Pace(await Window.next_frame())
  loop {
    ticks = pace.take_ticks(await Window.next_frame())
    advance(edit dairy, ticks)
    publish_controls(dairy)
    publish_notebook(dairy, edit heading, ticks)
    if @has_gpu == true and ticks > 0 { draw(dairy, ticks) }
  }
}

fn advance(edit dairy: Dairy, ticks: Int) {
  for act in replace(edit @waiting_acts, []) { dairy.perform(act) }
  for _ in 0..ticks { dairy.step() }
}

fn publish_controls(dairy: Dairy) {
  (@tool, @dial, @recipe) = (dairy.hand.tool, dairy.pot.heat.dial, dairy.maker?.recipe)
}

fn publish_notebook(dairy: Dairy, edit heading: Heading, ticks_passed: Int) {
  now = heading.follow(dairy)
  @words = heading.report

  are_figures_due = dairy.pot.tick % ticks_between_figures < ticks_passed
  if are_figures_due or @figures?.milestones() != now.milestones() { @figures = now }
  if @made.size != dairy.made.size { @made = dairy.made }
}

fn draw(dairy: Dairy, ticks_passed: Int) {
  canvas = @screen else return
  box = @pot_frame else return
  graphics.resize_to_display(canvas)
  share = F32(max(box.client_height, 1)) / F32(max(canvas.client_height, 1))
  @shown = camera.frame(F32(canvas.width) / F32(max(canvas.height, 1)), share)
  scene.draw(canvas, dairy, @shown, time.seconds(ticks_passed))
}
