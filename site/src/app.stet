// The page: the dairy, the tools under it, and the notebook beside it.
import browser
import icons { Icon }
import ./hand { Tool }
import ./notebook
import ./session

live is_lifted = session.latest?.stage is some(:lifting | :weighed)

view Page() {
  <main class="dark">
    <section class="dairy">
      <canvas
        role="img"
        aria-label="A copper pot of milk, cut open to show its specks of protein and beads of fat."
        on.mount={session.draw_on(element)}
        on.pointerdown={if event.button == 0 { session.perform(:press(session.place_of(event))) }}
        on.pointermove={session.perform(:move_to(session.place_of(event)))}
        on.pointerup={session.perform(:release)}
        on.pointercancel={session.perform(:release)}
      ></canvas>
      if session.has_gpu == false {
        <p class="alert">"This page needs WebGPU to show the pot."</p>
      }
      <div class="tools" role="group" aria-label="Tools">
        <ToolButton tool={:dropper}><Icon name={icons.pipette}/>"Drip"</ToolButton>
        <ToolButton tool={:spoon}><Icon name={icons.tornado}/>"Stir"</ToolButton>
        <ToolButton tool={:knife}><Icon name={icons.slice}/>"Cut"</ToolButton>
        <button disabled={@is_lifted} on.click={session.perform(:lift)}>
          <Icon name={icons.arrow_up_from_line}/>"Lift"
        </button>
        <button on.click={session.perform(:pour)}><Icon name={icons.milk}/>"Fresh milk"</button>
        <button aria-pressed={session.recipe is not none} on.click={session.perform(:watch)}>
          <Icon name={icons.eye}/>"Watch"
        </button>
      </div>
    </section>
    <aside class="notebook">
      <h1>"Curds and Whey"</h1>
      if session.latest is some(now) { <notebook.Progress now={now}/> }
      if session.recipe is some(recipe) {
        <figure class="thought">
          <q>{recipe.thought}</q>
          <figcaption>
            "The cheesemaker is at work. Touch the pot or pick a tool to take over."
          </figcaption>
        </figure>
      }
      if not session.made.is_empty() { <notebook.Batches made={session.made}/> }
    </aside>
  </main>
}

view ToolButton(tool: Tool, children: view()) {
  <button aria-pressed={session.tool == tool} on.click={session.perform(:pick_up(tool))}>
    children()
  </button>
}
