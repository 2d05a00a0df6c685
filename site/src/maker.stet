// The cheesemaker, who works through her recipes while nobody else has the tools. She has no
// powers that a visitor lacks, since all that she does is an Act.
import shading { Vec2, sin, smoothstep, vec2 }
import ./hand { Act }
import ./pot/heat { Degrees }
import ./pot/pot { Pot }
import ./pot/time
import ./pot/vessel

// She cuts into `columns` and `rows` once the pot is set and has this `grip` on its fat, turns the
// dial if she means to cook it, and lifts after `rest` seconds.
pub table Recipe | grip: F32 | columns: Int | rows: Int | rest: F32 | cook_at: Degrees?
    | thought: Str {
  patient | 0.9  | 4 | 2 | 7  | none | "I'll let it grow firm, and then cut it into blocks."
  hasty   | 0.25 | 4 | 2 | 10 | none | "Why wait? I'll cut this one soon after it sets."
  fine    | 0.95 | 7 | 3 | 20 | none | "Patience again, and this time the smallest pieces I can."
  coarse  | 0.9  | 3 | 1 | 6  | none | "What if I cut it only twice?"
  uncut   | 0.9  | 1 | 1 | 0  | none | "And what if I don't cut it at all?"
  cooked  | 0.95 | 4 | 1 | 36 | 46   | "Only three cuts this time. I'll turn up the flame, and cook it dry."
}

// Times are in seconds.
type Task =
  | act(Act)
  | press
  | glide(to: Vec2, seconds: F32)
  | stir(seconds: F32, pace: F32)
  | pause(seconds: F32)
  | wait_for_set(grip: F32)

const middle = vec2(vessel.width / 2, vessel.depth / 2)
const aside = vec2(vessel.width + 2.5, -5)

// If a pot never sets, she gives up waiting after this many seconds.
const patience: F32 = 50

fn stroke(from: Vec2, to: Vec2, seconds: F32) -> List<Task> {
  [:glide(from, 0.4), :press, :glide(to, seconds), :act(:release)]
}

fn stirring(seconds: F32, pace: F32) -> List<Task> {
  [
    :act(:pick_up(:spoon)),
    :glide(middle, 0.5),
    :press,
    :stir(seconds, pace),
    :act(:release),
    :glide(aside, 1),
  ]
}

fn cutting(recipe: Recipe) -> List<Task> {
  var tasks: List<Task> = [:act(:pick_up(:knife))]
  for column in 1..recipe.columns {
    x = vessel.width * F32(column) / F32(recipe.columns)
    tasks += stroke(vec2(x, -4), vec2(x, vessel.depth + 0.5), 0.6)
  }

  for row in 1..recipe.rows {
    y = vessel.depth * F32(row) / F32(recipe.rows) + 0.5
    tasks += stroke(vec2(-0.5, y), vec2(vessel.width + 0.5, y), 0.9)
  }

  tasks + [:glide(aside, 0.7)]
}

fn tasks_for(recipe: Recipe) -> List<Task> {
  var tasks: List<Task> = [:pause(1)]
  tasks += stroke(vec2(5, -7), vec2(vessel.width - 5, -7), 4.5) + stirring(5, 2)
  tasks.push(:wait_for_set(recipe.grip))
  if recipe.columns > 1 {
    tasks += cutting(recipe)
    if recipe.cook_at is some(degrees) { tasks.push(:act(:turn_dial(degrees))) }
    tasks += [:pause(recipe.rest * 0.6)] + stirring(recipe.rest * 0.4, 0.7)
  }

  tasks + [:act(:lift), :pause(17), :act(:pour)]
}

// The task at `next` has been under way for `ticks`, and began with her hand at `start`.
pub type Maker {
  pub readonly recipe: Recipe,
  tasks: List<Task>,
  next: Size = 0,
  ticks: Int = 0,
  start: Vec2 = Vec2.zero(),
}

// She takes the recipes in turn, by how many batches have been made.
pub fn Maker.new(batches: Size) -> Maker {
  recipe = Recipe.all[batches % Recipe.all.size]
  Maker { recipe, tasks: tasks_for(recipe) }
}

// What she does at this tick, if anything.
pub fn Maker.step(edit self, pot: Pot, hand: Vec2) -> Act? {
  current = try @tasks.get(@next)
  if @ticks == 0 { @start = hand }
  @ticks += 1
  spent = time.seconds(@ticks)
  if current.is_done(spent, pot) { (@next, @ticks) = (@next + 1, 0) }
  match current {
    :act(act) => act
    :press => Act.press(hand)
    :glide(to, seconds) => Act.move_to(@start.mix(to, ease(spent / seconds)))
    :stir(_, pace) => Act.move_to(figure_of_eight(spent * pace))
    else => none
  }
}

fn Task.is_done(self, spent: F32, pot: Pot) -> Bool {
  match self {
    :act(_) | :press => true
    :glide(_, seconds) | :stir(seconds, _) | :pause(seconds) => spent >= seconds
    :wait_for_set(grip) => (pot.web.is_set() and pot.grip() >= grip) or spent > patience
  }
}

// Her hand slows a little at each end of a move.
fn ease(progress: F32) -> F32 { (min(progress, 1) + smoothstep(0, 1, progress)) / 2 }

fn figure_of_eight(angle: F32) -> Vec2 { middle + vec2(sin(angle) * 27, sin(angle * 2) * 12) }
