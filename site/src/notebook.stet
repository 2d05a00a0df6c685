// The cheesemaker's notebook: what's happening in the pot, and how her batches have turned out.
import fields
import extra/data_table
import ./cheese { Cheese }
import ./maker { Recipe }
import ./report { Advice, Report, Split }

table words_for(advice: Advice, has_drops: Bool) -> Str {
  :too_hot         | _     => "It's hot enough to kill rennet. Turn down the heat."
  :too_cool        | _     => "It's too cool to knit. Turn up the heat."
  :dead_rennet     | true  => "The heat killed the rennet. Drip in more."
  :dead_rennet     | false => "The heat killed the rennet, so it may never set."
  :loosening       | _     => "The heat is loosening the fat. Turn it down."
  :overcooking     | _     => "The heat dries the pieces, but it's loosening their fat. Lift them soon, or turn it down to 40."
  :slow_to_set     | _     => "It's slow to set. Drip in more rennet."
  :may_grow_firmer | _     => "It's weeping already, but may still grow firmer. Wait a little before you cut on."
}

// What stands under the heading.
fn paragraph(now: Report) -> Text {
  if now.advice() is some(advice) { return words_for(advice, now.drops_left > 0) }
  match now.stage {
    :cool_milk | :milk | :hot_milk =>
      "Specks of protein drift among beads of fat. Press over the pot to drip in rennet."
    :sticky => "Specks blush as they meet the rennet. Stir now, so that it reaches them all."
    :knitting => "Sticky specks are joining up, but no web spans the pot yet. Let it rest."
    :soft_set => "The blue chain runs from wall to wall. Cut now, though, and fat will slip out."
    :firm_set => "The web has a good grip on the fat. Draw the knife right through it a few times."
    :partly_cut => "It's weeping already. Draw the knife right through."
    :broken => "The web is in pieces and may never set. You can cut it, or lift it as it is. Stirring too long does this."
    :cut => "The pieces tighten and squeeze out whey. Cook them gently to get more out, and lift them when they're dry enough."
    :lifting => "The sieve holds the curd. Loose specks and free fat stay in the pot."
    :weighed => now.cheese.remark()
  }
}

pub view Headline(now: Report) {
  <section class="stage" role="status">
    if now.stage == :weighed {
      <h2 class="yield">"{now.cheese.kind.title}, {now.cheese.grams.with_commas()} g"</h2>
    } else {
      <h2>{now.stage.title}</h2>
    }
    <p>{paragraph(now)}</p>
  </section>
}

pub view Progress(now: Report) {
  <Balance name="Protein" split={now.protein} class="protein"/>
  <Balance name="Fat" split={now.fat} class="fat"/>
  <dl class="gauges">
    <div><dt>"Drops left"</dt><dd>"{now.drops_left}"</dd></div>
    <div><dt>"Grip on fat"</dt><dd>"{now.grip}%"</dd></div>
    <div>
      <dt>"Moisture"</dt>
      <dd>
        if now.protein.curd == 0 { "–" } else { "{now.cheese.moisture}%" }
      </dd>
    </div>
    <div><dt>"Temperature"</dt><dd>"{now.degrees} °C"</dd></div>
  </dl>
}

fn grams(tenths: Int) -> Text { "{tenths / 10}.{tenths % 10} g" }

// One bar is all that the milk held. Its bright part is in the curd, and the rest is in the whey.
view Balance(name: Str, split: Split, ...div) {
  <div ...>
    <p class="ends"><strong>{name}</strong><span>"{grams(split.milk)} in the milk"</span></p>
    <div class="bar"><div style.width="{F64(split.curd) * 100.0 / F64(split.milk)}%"></div></div>
    <p class="ends">
      <span>"Curd {grams(split.curd)}"</span><span>"Whey {grams(split.whey)}"</span>
    </p>
  </div>
}

data Batch { number: Int, cheese: Text, grams: Int, fat_kept: Int, hottest: Int }
Batch is fields.Fields

pub view Batches(made: List<Cheese>) {
  live batches = List.filled_by(made.size, k => Batch {
    number: k + 1,
    cheese: made[k].kind.title,
    grams: made[k].grams,
    fat_kept: made[k].fat_kept,
    hottest: made[k].hottest,
  })

  live columns = [
    data_table.column("number", "No.", width: 48),
    data_table.column("cheese", "Cheese", sortable: false, width: 86),
    data_table.column("grams", "Yield", width: 54, numeric: true),
    data_table.column("fat_kept", "Fat kept", width: 72, numeric: true),
    data_table.column("hottest", "Hottest", width: 68, numeric: true),
  ]
  live table = data_table.table(
    @batches,
    batch => "{batch.number}",
    @columns,
    default_sort: "-number",
    is_paged: false,
  )

  <data_table.Table table={@table} label="Batches" cards={false} class="batches">
    view cell(batch, field) {
      <span>
        match field {
          "grams" => "{batch.grams.with_commas()} g"
          "fat_kept" => "{batch.fat_kept}%"
          "hottest" => "{batch.hottest} °C"
          else => "{@table.cell_text(batch, field)}"
        }
      </span>
    }
  </data_table.Table>
}

pub view Thought(recipe: Recipe) {
  <figure class="thought">
    <q>{recipe.thought}</q>
    <figcaption>
      "The cheesemaker is at work. Touch the pot, pick a tool or turn the dial to take over."
    </figcaption>
  </figure>
}
