// The page: the dairy, the tools under it, and the notebook beside it.
import browser
import icons { Icon }
import widgets/shortcuts { Command }
import widgets/tooltips { Tooltips }
import ./hand { Act }
import ./notebook
import ./pointers { Pointers, Touch }
import ./pot/heat
import ./session

const drip = Command {
  id: Act.pick_up(:dropper),
  label: "Press over the pot to drip rennet",
  keys: "d",
}

const stir = Command { id: Act.pick_up(:spoon), label: "Drag the spoon through the pot", keys: "s" }
const cut = Command { id: Act.pick_up(:knife), label: "Drag the knife through the curd", keys: "c" }
const lift = Command { id: Act.lift, label: "Sieve out the curd, and weigh it", keys: "l" }
const pour = Command { id: Act.pour, label: "Empty the pot, and begin again", keys: "f" }
const watch = Command { id: Act.watch, label: "Watch the cheesemaker make a new batch", keys: "w" }
const warmer = Command { id: Act.warmer, label: "Turn the heat up", keys: "plus" }
const cooler = Command { id: Act.cooler, label: "Turn the heat down", keys: "-" }

// Most keyboards need Shift for +. Shortcuts ignore it for other signs, but not for "plus".
const shifted_warmer = Command { ..warmer, keys: "shift+plus" }

const commands = [drip, stir, cut, lift, pour, watch, warmer, shifted_warmer, cooler]

var pointers = Pointers()

live is_lifted = session.figures?.stage.phase is some(:in_sieve)

view Page() {
  var listener = shortcuts.Listener()

  <main
    class="dark"
    on.keydown={
      act = @listener.press(event, commands) else return

      // A key that's held repeats, and picking a tool up again would let go of it.
      if not event.repeat or act.turns_dial() { session.perform(act) }
    }
  >
    <section class="dairy">
      <Picture/>
      if session.has_gpu == false {
        <p class="alert">"This page needs WebGPU to show the pot."</p>
      }
      <Toolbar/>
    </section>
    <aside class="notebook">
      <h1>"Curds and Whey"</h1>
      if session.words is some(words) { <notebook.Headline now={words}/> }
      if session.figures is some(figures) { <notebook.Progress now={figures}/> }
      if session.recipe is some(recipe) { <notebook.Thought recipe={recipe}/> }
      if not session.made.is_empty() { <notebook.Batches made={session.made}/> }
    </aside>
    <Tooltips/>
  </main>
}

view Picture() {
  fn hear(event: PointerEvent, touch: Touch) {
    if @pointers.hear(event.id, touch) is some(act) { session.perform(act) }
  }

  <div class="pot-frame" on.mount={session.frame_pot_in(element)}></div>
  <canvas
    role="img"
    aria-label="A copper pot of milk, cut open to show its specks of protein and beads of fat."
    on.mount={session.draw_on(element)}
    on.pointerdown={if event.button == 0 { hear(event, :down(session.place_of(event))) }}
    on.pointermove={
      // A release can be lost, as to a context menu, and then only the next move shows it.
      if browser.event_of(event.handle)?.as<MouseEvent>()?.buttons == 0 { hear(event, :up) }
      hear(event, :moved(session.place_of(event)))
    }
    on.pointerup={hear(event, :up)}
    on.pointercancel={hear(event, :up)}
  ></canvas>
}

view Toolbar() {
  <div class="tools" role="group" aria-label="Tools">
    <Control command={drip} aria-pressed={session.tool == :dropper}>
      <Icon name={icons.pipette}/>"Drip"
    </Control>
    <Control command={stir} aria-pressed={session.tool == :spoon}>
      <Icon name={icons.tornado}/>"Stir"
    </Control>
    <Control command={cut} aria-pressed={session.tool == :knife}>
      <Icon name={icons.slice}/>"Cut"
    </Control>
    <Control command={lift} disabled={@is_lifted}>
      <Icon name={icons.arrow_up_from_line}/>"Lift"
    </Control>
    <Control command={pour}><Icon name={icons.milk}/>"Fresh milk"</Control>
    <Control command={watch} aria-pressed={session.recipe is not none}>
      <Icon name={icons.eye}/>"Watch"
    </Control>
    <Dial/>
  </div>
}

// The browser moves a slider by itself, so no pointer may reach this one while the tool is held.
view Dial() {
  <div
    class="dial"
    class.out-of-reach={@pointers.is_tool_held()}
    data-tip="Warm or cool the pot"
    data-tip-keys="+ -"
    data-tip-side="right"
  >
    <span aria-hidden="true"><Icon name={icons.flame}/>"Heat"</span>
    <input
      type="range"
      aria-label="Heat"
      aria-valuetext="{session.dial} °C"
      min={heat.lowest}
      max={heat.highest}
      value={session.dial}
      disabled={@is_lifted}
      on.input={session.turn_dial(value)}
    />
    <span aria-hidden="true">"{session.dial} °C"</span>
  </div>
}

view Control(command: Command<Act>, children: view(), ...button) {
  <button
    data-tip={command.label}
    data-tip-keys={command.keys.upper_ascii()}
    data-tip-side="top"
    on.click={
      // A button would let go of the tool. A key's click has no count, and is never a stray palm.
      if event.click_count == 0 or not @pointers.is_kept_from(event.id) {
        session.perform(command.id)
      }
    }
    ...
  >
    children()
  </button>
}
