import random
import shading { Vec2, vec2 }
import ./hand { Act }
import ./handling { drip_once, flick_knife }
import ./visiting { Visit }

// Someone who reads the notebook at every frame. `seen` has each heading, and the tick of the frame
// at which it appeared.
data Reader { dairy: Dairy, heading: Heading, seen: List<(Text, Int)> = [] }

fn Reader.new(dairy: Dairy) -> Reader { Reader { dairy, heading: Heading(dairy) } }

fn Reader.title(self) -> Str { @heading.report.stage.title }

fn Reader.frame(edit self, ticks: Int = 1) {
  before = @heading.report.stage
  handling.run_ticks(edit @dairy, ticks)
  _ = @heading.follow(@dairy)
  if @heading.report.stage != before { @seen.push((@title(), @dairy.pot.tick)) }
}

fn Reader.read_until(edit self, tick: Int) {
  while @dairy.pot.tick < tick { @frame() }
}

fn Reader.has_seen(self, headings: [(Str, Int)]) -> Bool {
  @seen == headings.map(((title, tick)) => ("{title}", tick))
}

test "a heading stays for 120 ticks, and after that the next one doesn't wait" {
  (dripped_at, shown_at) = each((0, 120), (90, 120), (91, 120), (92, 121), (180, 209))
  var reader = Reader(Dairy(1))
  reader.read_until(dripped_at)
  drip_once(edit reader.dairy)
  reader.read_until(240)
  expect reader.has_seen([("Turning sticky", shown_at)])
}

// "Hot milk" appears at tick 1080.
fn reader_of_hot_milk() -> Reader {
  var reader = Reader(Dairy(1))
  reader.dairy.perform(:turn_dial(50))
  reader.read_until(1080)
  reader
}

test "a heading that's only left up keeps its advice, and those that come and go are skipped" {
  set_time_limit(2m)
  var reader = reader_of_hot_milk()
  reader.dairy.perform(:turn_dial(32))
  drip_once(edit reader.dairy)
  reader.read_until(1199)
  expect reader.heading.report.advice() == report.Advice.too_hot

  reader.frame()
  expect reader.has_seen([("Hot milk", 1080), ("Turning sticky", 1200)])
  expect reader.heading.report.advice() is none
}

test "a heading that fits again doesn't start another two seconds" {
  set_time_limit(2m)
  var reader = reader_of_hot_milk()
  for (tick, degrees) in [(1110, 32), (1140, 50), (1210, 32)] {
    reader.read_until(tick)
    reader.dairy.perform(:turn_dial(degrees))
  }

  reader.read_until(1400)
  expect reader.has_seen([("Hot milk", 1080), ("Warm milk", 1211)])
}

test "new advice comes at once, and doesn't restart the two seconds" {
  set_time_limit(2m)
  var reader = reader_of_hot_milk()
  drip_once(edit reader.dairy)
  reader.read_until(1200)
  reader.dairy.perform(:turn_dial(49))
  reader.read_until(1300)
  expect reader.heading.report.advice() == report.Advice.dead_rennet

  drip_once(edit reader.dairy)
  reader.frame()
  expect reader.heading.report.advice() is none

  reader.read_until(1400)
  expect reader.has_seen([("Hot milk", 1080), ("Warm milk", 1201), ("Turning sticky", 1329)])
}

test "a lift and a new pot never wait, even in a frame that has no tick" {
  var reader = Reader(Dairy(1))
  for act in [Act.lift, each(Act.pour, Act.watch), :lift] {
    reader.dairy.perform(act)
    reader.frame(ticks: 0)
  }

  expect reader.has_seen([("Lifting", 0), ("Warm milk", 0), ("Lifting", 0)])
}

test "a new pot starts its own two seconds, though its heading is the same as the last one's" {
  var reader = Reader(Dairy(1))
  reader.read_until(each(1, 60, 200))
  reader.dairy.perform(:pour)
  drip_once(edit reader.dairy)
  reader.frame(ticks: 4)
  reader.read_until(200)
  expect reader.has_seen([("Turning sticky", 124)])
}

test "stopping the cheesemaker brings no new pot, so her heading stays" {
  var reader = Reader(Dairy(1))
  reader.dairy.perform(:watch)
  reader.frame(ticks: 0)
  reader.read_until(118)
  reader.dairy.perform(:watch)
  reader.read_until(200)
  expect reader.has_seen([("Turning sticky", 120)])
}

fn Reader.read_until_set(edit self) {
  while not @dairy.pot.web.is_set() and @dairy.pot.tick < 6000 { @frame() }
}

test "a nick waits its turn, but a set's heading goes as soon as its web does" {
  set_time_limit(3m)
  var visit = Visit(1)
  visit.stir(6)
  var reader = Reader(visit.dairy)
  reader.read_until_set()
  set_at = reader.dairy.pot.tick
  reader.seen.clear()
  reader.read_until(set_at + 60)
  flick_knife(edit reader.dairy, vec2(33, 3))
  reader.read_until(set_at + 130)
  flick_knife(edit reader.dairy, vec2(33, 35))
  reader.read_until(set_at + 300)
  expect reader.has_seen([("Set, and partly cut", set_at + 120), ("Cut and weeping", set_at + 131)])
}

// Its specks are all sticky by the time that it's warm enough to knit, so it sets very quickly.
test "Knitting is left up over a new set, but goes as soon as that set is lost" {
  set_time_limit(3m)
  var visit = Visit { dairy: Dairy(1) }
  visit.bring_to(24)
  visit.drip_across()
  visit.stir(6)
  var reader = Reader(visit.dairy)
  reader.read_until(4920)
  reader.dairy.perform(:turn_dial(32))
  reader.read_until_set()
  [(_, knitting_at)] = copy reader.seen else panic("there should be one new heading")
  set_at = reader.dairy.pot.tick
  expect reader.title() == "Knitting" and set_at < knitting_at + 119

  var left_alone = copy reader
  left_alone.read_until(knitting_at + 200)
  expect left_alone.has_seen([("Knitting", knitting_at), ("Set, but soft", knitting_at + 120)])

  flick_knife(edit reader.dairy, vec2(33, 35))
  reader.frame()
  expect reader.has_seen([("Knitting", knitting_at), ("Cut and weeping", set_at + 1)])
}

// Visit.stir's angle rounds differently, which would move the ticks that are pinned here.
fn spoon_at(tick: Int) -> Vec2 { handling.figure_of_eight(F32(tick) / 20) }

// The heading that fits this pot changes five times from tick 824 to tick 944, and four times
// from 1234 to 1310.
test "while a set comes and goes, Broken curd gets its two seconds each time" {
  set_time_limit(3m)
  var visit = Visit(3)
  visit.perform(:pick_up(:spoon))
  visit.perform(:press(spoon_at(0)))
  var reader = Reader(visit.dairy)
  for tick in 0..1400 {
    reader.dairy.perform(:move_to(spoon_at(tick)))
    reader.frame()
  }

  expect reader.has_seen([
    ("Turning sticky", 120),
    ("Knitting", 586),
    ("Set, but soft", 824),
    ("Broken curd", 888),
    ("Set, but soft", 1008),
    ("Broken curd", 1234),
    ("Set, but soft", 1354),
  ])
}

test "the cheesemaker's lift doesn't wait, and her new pot starts its own two seconds" {
  set_time_limit(5m)
  var reader = Reader(Dairy(1))
  reader.dairy.perform(:watch)
  reader.read_until(2900)

  // It's as if "Cut and weeping" had only just appeared.
  reader = Reader(reader.dairy)
  while reader.dairy.on_shelf().is_empty() { reader.frame() }
  reader.read_until(200)
  expect reader.has_seen([
    ("Lifting", 2986),
    ("Weighed", 3675),
    ("Warm milk", 1),
    ("Turning sticky", 121),
  ])
}

// A heading stays for two seconds, unless there's a lift or a new pot, it calls an unset pot set,
// or it has her wait for one that's in pieces. This goes by the headings' words, and a clock of its
// own.
data Model { shown: Report, ticks_left: Int = 120 }

fn Model.frame(edit self, fitting: Report, ticks: Int, is_new_pot: Bool) {
  (up, fits) = ("{@shown.stage.title}", fitting.stage.title)
  @ticks_left -= ticks
  is_set_lost = up.starts_with("Set") and not fits.starts_with("Set")
  is_in_pieces = up is "Turning sticky" | "Knitting" and fits is "Broken curd" | "Cut and weeping"
  is_due = @ticks_left <= 0 or fits == "Lifting" or is_set_lost or is_in_pieces
  if is_new_pot or (fits != up and is_due) {
    self = Model { shown: fitting }
  } else if fits == up {
    @shown = fitting
  }
}

// The dial hovers where the milk's heading changes. Then she drips, and stirs all the while. Last
// of all, she keeps lifting and pouring.
fn fidget(tick: Int, degrees: Int, edit rng: random.Rng) -> List<Act> {
  match tick {
    0..=1499 => if rng.below(8) == 0 { [:turn_dial(degrees - rng.below(2))] } else { [] }
    1500..=1559 => [:turn_dial(40), :press(vec2(F32(rng.between(2, 64)), -6))]
    1560..=1569 => [:pick_up(:spoon), :press(spoon_at(tick))]
    1570..=2999 => [:move_to(spoon_at(tick))]
    else => if rng.below(25) == 0 {
      [[Act.lift, :pour, :press(vec2(33, -6))][rng.below(3)]]
    } else {
      []
    }
  }
}

test "at uneven frames, the heading and its advice are those of a plain model" {
  set_time_limit(5m)
  (seed, degrees) = each((1, 50), (2, 25), (3, 50), (4, 25))
  var reader = Reader(Dairy(seed)), rng = random.new(seed)
  var model = Model { shown: Report(reader.dairy.pot) }, elapsed = 0, frames_left_up = 0
  while elapsed < 4200 {
    (acts, ticks) = (fidget(elapsed, degrees, edit rng), rng.below(5))
    for act in acts { reader.dairy.perform(act) }
    reader.frame(ticks: ticks)
    elapsed += ticks

    fitting = Report(reader.dairy.pot)
    model.frame(fitting, ticks, acts.has(:pour))
    expect reader.heading.report == model.shown
    if model.shown.stage != fitting.stage { frames_left_up += 1 }
  }

  expect frames_left_up > 50
  for title in ["Set, but soft", "Broken curd", "Lifting"] {
    expect reader.seen.any(((seen, _)) => seen == title)
  }
}
