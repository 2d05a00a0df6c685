// Runs the dairy. Its state is all on the CPU, so it outlasts a GPU that's lost.
import browser
import gpu
import graphics
import shading { Vec2, vec2 }
import ./cheese { Cheese }
import ./dairy { Dairy }
import ./hand { Act, Tool }
import ./heading { Heading }
import ./maker { Recipe }
import ./pot/heat { Degrees }
import ./pot/time
import ./report { Report }
import ./scene/camera
import ./scene/scene

// Figures that changed at every frame would be too quick to read, but a new stage or temperature
// can't wait. Nor can a grip that changes the advice.
const ticks_between_reports = 10

pub var has_gpu: Bool? = none
pub var tool = Tool.dropper
pub var dial: Degrees = heat.usual
pub var recipe: Recipe? = none
pub var latest: Report? = none
pub var made: List<Cheese> = []

// The report that the notebook's heading and advice come from, which may be older than `latest`.
pub var headline: Report? = none

var screen: HTMLCanvasElement? = none
var pot_frame: HTMLDivElement? = none
var shown = camera.frame(1, 1)
var waiting_acts: List<Act> = [:watch]

pub fn draw_on(canvas: HTMLCanvasElement) { @screen = canvas }

// The pot is drawn to fit this box, which is the top of the canvas or all of it.
pub fn frame_pot_in(box: HTMLDivElement) { @pot_frame = box }

// The act is performed at the next frame.
pub fn perform(act: Act) { @waiting_acts.push(act) }

// `dial` can't wait for the next frame, or the slider would be put back under the pointer.
pub fn turn_dial(to: Degrees) {
  @dial = to
  perform(:turn_dial(to))
}

// The place in the dairy that's under a pointer on the canvas.
pub fn place_of(event: PointerEvent) -> Vec2 {
  camera.place_at(
    @shown,
    vec2(F32(event.x / max(event.width, 1.0)), F32(event.y / max(event.height, 1.0))),
  )
}

// A browser may take its GPU away, as after a long sleep, and then have none for a while.
task find_gpu {
  loop {
    @has_gpu = await gpu.start()
    if @has_gpu == true {
      await gpu.lost()
      @has_gpu = none
    }

    await sleep(2s)
  }
}

task play {
  var dairy = Dairy(Random.below(1_000_000))
  var heading = Heading(dairy)
  @headline = heading.report
  publish(dairy)
  var last_frame = await Window.next_frame(), ticks_due = 0.25
  loop {
    now = await Window.next_frame()

    // A hidden tab gets no frames, so the gap is limited.
    ticks_due = min(ticks_due + (now - last_frame) * F64(time.ticks_per_second) / 1000.0, 4.25)
    ticks = ticks_due.to_int_clamped(0, 4)
    (last_frame, ticks_due) = (now, ticks_due - F64(ticks))

    for act in replace(edit @waiting_acts, []) { dairy.perform(act) }
    for _ in 0..ticks { dairy.step() }
    (@tool, @dial, @recipe) = (dairy.hand.tool, dairy.pot.heat.dial, dairy.maker?.recipe)
    heading.follow(dairy)
    @headline = heading.report
    is_news = @latest?.stage != report.stage_of(dairy.pot)
      or @latest?.degrees != dairy.pot.heat.degrees()
      or @latest?.may_grow_firmer != report.may_grow_firmer(dairy.pot)
    if is_news or dairy.pot.tick % ticks_between_reports < ticks { publish(dairy) }
    if @has_gpu == true and ticks > 0 { draw(dairy, ticks) }
  }
}

fn publish(dairy: Dairy) {
  @latest = Report(dairy.pot)
  if @made.size != dairy.made.size { @made = dairy.made }
}

fn draw(dairy: Dairy, ticks_passed: Int) {
  canvas = @screen else return
  box = @pot_frame else return
  graphics.resize_to_display(canvas)
  share = F32(max(box.client_height, 1)) / F32(max(canvas.client_height, 1))
  @shown = camera.frame(F32(canvas.width) / F32(max(canvas.height, 1)), share)
  scene.draw(canvas, dairy, @shown, time.seconds(ticks_passed))
}
