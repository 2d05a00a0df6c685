// The page: the dairy, and the tools under it.
import browser
import icons { Icon }
import ./hand { Tool }
import ./session

view Page() {
  <main class="dark">
    <section class="dairy">
      <canvas
        role="img"
        aria-label="A copper pot of milk, cut open to show its specks of protein and beads of fat."
        on.mount={session.draw_on(element)}
        on.pointerdown={if event.button == 0 { session.perform(:press(session.place_of(event))) }}
        on.pointermove={session.perform(:move_to(session.place_of(event)))}
        on.pointerup={session.perform(:release)}
        on.pointercancel={session.perform(:release)}
      ></canvas>
      if session.has_gpu == false {
        <p class="alert">"This page needs WebGPU to show the pot."</p>
      }
      <div class="tools" role="group" aria-label="Tools">
        <ToolButton tool={:dropper}><Icon name={icons.pipette}/>"Drip"</ToolButton>
        <ToolButton tool={:spoon}><Icon name={icons.tornado}/>"Stir"</ToolButton>
        <ToolButton tool={:knife}><Icon name={icons.slice}/>"Cut"</ToolButton>
        <button on.click={session.perform(:lift)}>
          <Icon name={icons.arrow_up_from_line}/>"Lift"
        </button>
      </div>
    </section>
  </main>
}

view ToolButton(tool: Tool, children: view()) {
  <button aria-pressed={session.tool == tool} on.click={session.perform(:pick_up(tool))}>
    children()
  </button>
}
