import test_tabs { BrowserTab, css, wait }
import ./page_tests/looking { color_at, freshly_cut, is_steel, look_after }
import ./page_tests/playing
import ./page_tests/reading { batch_cells, buttons_on, gauge, heading, headline, heat_of, thought }

with test_tabs

test "the first finger keeps the knife, and a second never cuts" {
  set_time_limit(5m)
  tab = playing.open_to_look()
  tab.click("Cut")
  playing.finger_down(tab, 1, 4.0, -7.0)
  playing.finger_move(tab, 1, 14.0, -7.0)
  playing.finger_down(tab, 2, 62.0, -7.0)
  playing.finger_move(tab, 1, 24.0, -7.0)
  playing.finger_move(tab, 2, 52.0, -7.0)
  expect freshly_cut(tab, [9.0, 19.0, 35.0, 57.0]) == [9.0, 19.0]

  // The first goes on cutting when the second is lifted, and the second doesn't when the first is.
  (lifted, left) = each((1, 2), (2, 1))
  tab.finger_up(finger: lifted)
  playing.finger_move(tab, left, 38.0, -7.0)
  cut: List<F64> = if left == 1 { [30.0] } else { [] }
  expect freshly_cut(tab, [30.0, 45.0]) == cut
}

test "a palm on a button doesn't take the tool from the mouse" {
  set_time_limit(5m)
  tab = playing.open_to_look()
  playing.point_at(tab, 20.0, -6.0)
  tab.pointer_down()
  wait(100ms)
  tab.tap("Cut")
  wait(5s)
  expect gauge(tab, "Drops left") == "0"
}

test "no button heeds the mouse while a finger has the tool, though the keyboard still works one" {
  set_time_limit(5m)
  tab = playing.open_to_look()
  playing.finger_down(tab, 1, 20.0, -6.0)
  for button in reading.buttons { tab.click(button) }
  wait(5s)
  expect gauge(tab, "Drops left") == "0"
  expect buttons_on(tab) == ["Drip"] and heading(tab) == "Turning sticky"

  tab.press_in("Stir", "enter")
  wait(200ms)
  expect buttons_on(tab) == ["Stir"]

  tab.finger_up()
  tab.click("Cut")
  wait(200ms)
  expect buttons_on(tab) == ["Cut"]
}

test "a touch that's interrupted lets go of the knife" {
  set_time_limit(5m)
  tab = playing.open_to_look()
  tab.click("Cut")
  playing.finger_down(tab, 1, 4.0, -7.0)
  playing.finger_move(tab, 1, 14.0, -7.0)
  tab.cancel_touch()
  playing.point_at(tab, 50.0, -7.0)
  expect freshly_cut(tab, [9.0, 30.0]) == [9.0]

  // The knife has followed the mouse.
  look_after(tab, 0s)
  expect is_steel(color_at(tab, 50.5, -18.0))
}

// A context menu can swallow a release, so the page hears a press and then moves with no button.
test "a mouse whose release was lost does nothing on its way to its next press" {
  set_time_limit(5m)
  tab = playing.open_to_look()
  tab.fire_event(css("canvas"), "pointerdown")
  wait(100ms)
  tab.fire_event(css("canvas"), "pointermove")
  wait(2s)
  expect gauge(tab, "Drops left") == "11"

  // Nor does it keep the tool from a finger.
  playing.finger_down(tab, 1, 20.0, -6.0)
  wait(250ms)
  expect gauge(tab, "Drops left") == "10"
}

test "the notebook explains a set pot that's been stirred apart, and forgets it with fresh milk" {
  set_time_limit(10m)
  tab = playing.open_to_look()
  playing.drip_across(tab)
  playing.stir(tab)
  wait(30s)
  expect heading(tab) == "Set and firm"

  for _ in 0..2 { playing.stir(tab) }
  expect not tab.is_disabled("Lift")
  expect headline(tab) == [
    "Broken curd",
    "The web is in pieces and may never set. You can cut it, or lift it as it is. Stirring too long does this.",
  ]

  playing.begin_again(tab)
  expect heading(tab) == "Warm milk"
}

test "the notebook asks for more rennet forty seconds after a single drop, until it gets some" {
  set_time_limit(10m)
  tab = playing.open_to_look()
  playing.drag(tab, [(33.0, -6.0)])
  wait(39s)
  let_it_rest = "Sticky specks are joining up, but no web spans the pot yet. Let it rest."
  expect headline(tab) == ["Knitting", let_it_rest]
  wait(2s)
  expect headline(tab) == ["Knitting", "It's slow to set. Drip in more rennet."]
  playing.drag(tab, [(10.0, -6.0)], pause: 250ms)
  expect headline(tab) == ["Knitting", let_it_rest]
}

test "a nicked young pot is told to wait, until the very frame at which its grip reads 80%" {
  set_time_limit(10m)
  tab = playing.open_to_look()
  playing.drip_across(tab)
  playing.stir(tab)
  tab.click("Cut")
  while grip_of(tab) < 65 { wait(500ms) }
  playing.drag(tab, [(33.0, -5.0), (33.0, 3.0)])
  expect grip_of(tab) < 80
  for _ in 0..300 {
    if grip_of(tab) >= 80 { break }
    expect headline(tab) == [
      "Set, and partly cut",
      "It's weeping already, but may still grow firmer. Wait a little before you cut on.",
    ]
    wait(67ms)
  }

  expect headline(tab)
    == ["Set, and partly cut", "It's weeping already. Draw the knife right through."]
}

fn grip_of(tab: BrowserTab) -> Int {
  gauge(tab, "Grip on fat").replace("%", "").to_int() else panic("the grip should be a percentage")
}

test "the notebook names a lift at once, whichever tick it begins at" {
  set_time_limit(5m)
  tab = playing.open_to_watch(frames_a_second: 60)
  for ticks in 0..10 {
    tab.click("Fresh milk")
    wait(50ms + 17ms * ticks)
    expect heading(tab) == "Warm milk"
    tab.click("Lift")
    wait(34ms)
    expect heading(tab) == "Lifting"
  }
}

const warm_milk: List<Text> = [
  "Warm milk",
  "Specks of protein drift among beads of fat. Press over the pot to drip in rennet.",
]

const turning_sticky: List<Text> = [
  "Turning sticky",
  "Specks blush as they meet the rennet. Stir now, so that it reaches them all.",
]

const hot_milk: List<Text> = ["Hot milk", "It's hot enough to kill rennet. Turn down the heat."]

fn drip_once(tab: BrowserTab) {
  playing.point_at(tab, 33.0, -6.0)
  tab.pointer_down()
  tab.pointer_up()
}

// Reads the notebook after each of `open_to_read`'s frames, which are 50ms apart.
fn expect_to_stay(tab: BrowserTab, words: List<Text>, time: Duration) {
  for _ in 0..time.ms() / 50 {
    wait(50ms)
    expect headline(tab) == words
  }
}

fn wait_for(tab: BrowserTab, words: List<Text>) {
  for _ in 0..20 {
    if headline(tab) == words { return }
    wait(50ms)
  }

  expect headline(tab) == words
}

test "a drop in milk that has stood for three seconds is news as soon as it lands" {
  set_time_limit(5m)
  tab = playing.open_to_read()
  wait(2.8s)
  drip_once(tab)
  expect_to_stay(tab, warm_milk, 400ms)
  wait(150ms)
  expect headline(tab) == turning_sticky
}

test "a drop in milk that's just been poured waits for Warm milk to be read, but its figure doesn't" {
  set_time_limit(5m)
  tab = playing.open_to_read()
  tab.click("Fresh milk")
  drip_once(tab)
  expect_to_stay(tab, warm_milk, 1.5s)
  expect gauge(tab, "Drops left") == "11"
  expect_to_stay(tab, warm_milk, 450ms)
  wait(150ms)
  expect_to_stay(tab, turning_sticky, 500ms)
}

// Turns the dial to 50, and then to 32 half a second after "Hot milk" has appeared.
fn open_to_scald() -> BrowserTab {
  tab = playing.open_to_read()
  tab.type("Heat", "50")
  wait(17.8s)
  expect headline(tab) == warm_milk
  wait_for(tab, hot_milk)
  wait(500ms)
  tab.type("Heat", "32")
  tab
}

test "Hot milk and its advice stay for two seconds, though the temperature falls at once" {
  set_time_limit(5m)
  tab = open_to_scald()
  wait(50ms)
  expect heat_of(tab) == ("32", "49 °C")
  expect_to_stay(tab, hot_milk, 1.4s)
  wait(50ms)
  expect_to_stay(tab, warm_milk, 500ms)
}

test "Hot milk that's hot again in time stays up, and later goes at once" {
  set_time_limit(5m)
  tab = open_to_scald()
  expect_to_stay(tab, hot_milk, 500ms)
  tab.type("Heat", "50")
  expect_to_stay(tab, hot_milk, 300ms)
  expect heat_of(tab) == ("50", "50 °C")
  expect_to_stay(tab, hot_milk, 1.7s)
  tab.type("Heat", "32")
  wait(50ms)
  expect headline(tab) == warm_milk
}

test "Hot milk goes straight to Turning sticky, if a drop has landed alive meanwhile" {
  set_time_limit(5m)
  tab = open_to_scald()
  drip_once(tab)
  expect_to_stay(tab, hot_milk, 1.45s)
  expect_to_stay(tab, turning_sticky, 500ms)
}

test "a heading that has only just appeared gets a warning of the heat at once" {
  set_time_limit(5m)
  tab = playing.open_to_read()
  tab.type("Heat", "49")
  wait(18s)
  drip_once(tab)
  wait_for(tab, turning_sticky)
  tab.type("Heat", "50")
  expect_to_stay(tab, turning_sticky, 950ms)
  wait(50ms)
  expect heat_of(tab) == ("50", "50 °C") and headline(tab) == [turning_sticky[0], hot_milk[1]]
}

test "Lifting and a new pot's Warm milk appear at once" {
  set_time_limit(5m)
  tab = playing.open_to_read()
  wait(300ms)
  tab.click("Lift")
  wait(50ms)
  expect heading(tab) == "Lifting" and tab.is_disabled("Lift")
  wait(450ms)
  tab.click(each("Fresh milk", "Watch"))
  wait(50ms)
  expect headline(tab) == warm_milk and tab.is_enabled("Lift")
}

test "the cheesemaker starts by herself, and a key takes the tools from her" {
  set_time_limit(5m)
  tab = playing.open_to_watch()
  wait(3s)
  expect heading(tab) == "Turning sticky"
  expect thought(tab) == "I'll let it grow firm, and then cut it into blocks."
  expect buttons_on(tab) == ["Drip", "Watch"]

  tab.press("c")
  wait(200ms)
  expect thought(tab) is none and buttons_on(tab) == ["Cut"]
}

test "a tool goes on working while its key is held down" {
  set_time_limit(5m)
  tab = playing.open_to_look()
  tab.key_down("d")
  playing.point_at(tab, 20.0, -6.0)
  tab.pointer_down()
  wait(100ms)
  tab.key_repeat("d")
  wait(5s)
  expect gauge(tab, "Drops left") == "0"
}

test "each key acts when it goes down, and not again as it repeats" {
  set_time_limit(5m)
  (key, other_tool) =
    each(("d", "Cut"), ("s", "Cut"), ("c", "Stir"), ("l", "Cut"), ("f", "Cut"), ("w", "Cut"))
  tab = playing.open_to_watch()
  begin_again_with(tab, other_tool)
  untouched = state_of(tab)
  tab.key_down(key)
  wait(200ms)
  expect state_of(tab) != untouched

  begin_again_with(tab, other_tool)
  tab.key_repeat(key)
  wait(200ms)
  expect state_of(tab) == untouched
}

// The buttons that are on, and then the heading.
fn state_of(tab: BrowserTab) -> List<Text> { buttons_on(tab) + [heading(tab)] }

fn begin_again_with(tab: BrowserTab, tool: Str) {
  tab.click("Fresh milk")
  tab.click(tool)
  wait(200ms)
}

// A letter names its key. Any other character takes Shift on some keyboards, and not on others.
fn ways_to_type(key: Str) -> List<Text> {
  if key[0] is 'A'..='Z' { [key.lower_ascii()] } else { [key, "shift {key}"] }
}

// What the page shows after these steps, from fresh milk with this tool in hand.
fn outcome(tab: BrowserTab, tool: Str, steps: fn()) -> List<Text> {
  begin_again_with(tab, tool)
  steps()
  wait(200ms)
  state_of(tab) + tab.texts(css(".dial span"))
}

test "each key that a tooltip offers does its control's job, however it's typed" {
  set_time_limit(5m)
  tab = playing.open_to_read()
  tool = each("Drip", "Cut")
  expect tab.count(css("[data-tip-keys]")) == tab.count(css(".tools > *"))
  for place in 1..=tab.count(css(".tools > *")) {
    control = css(".tools > :nth-child({place})")
    offered = tab.attribute(control, "data-tip-keys") else panic("each control has a key")
    for key in offered.words() {
      by_hand = outcome(tab, tool, () => match key {
        "+" => tab.type("Heat", "33")
        "-" => tab.type("Heat", "31")
        else => tab.click(control)
      })

      for typed in ways_to_type(key) {
        expect (typed, outcome(tab, tool, () => playing.strike(tab, typed))) == (typed, by_hand)
      }
    }
  }
}

test "the pot follows the dial up and down, and fresh milk brings both back to 32" {
  set_time_limit(10m)
  tab = playing.open_to_read()
  expect heat_of(tab) == ("32", "32 °C")
  tab.type("Heat", "50")
  wait(10.2s)
  expect heat_of(tab) == ("50", "42 °C") and heading(tab) == "Warm milk"
  expect tab.texts(css(".dial span")) == ["Heat", "50 °C"]
  wait(8s)
  expect heat_of(tab) == ("50", "50 °C")
  expect headline(tab) == ["Hot milk", "It's hot enough to kill rennet. Turn down the heat."]

  tab.type("Heat", "20")
  wait(9.9s)
  expect heat_of(tab) == ("20", "45 °C")
  wait(50s)
  tab.press("-")
  wait(2s)
  expect heat_of(tab) == ("20", "20 °C") and heading(tab) == "Cool milk"

  tab.click("Fresh milk")
  wait(100ms)
  expect heat_of(tab) == ("32", "32 °C")
}

test "+ and - turn the dial by a degree, repeat, and take over from the cheesemaker" {
  set_time_limit(5m)
  tab = playing.open_to_watch()
  wait(3s)
  expect thought(tab) is not none
  tab.key_down("+")
  wait(200ms)
  expect tab.value("Heat") == "33" and thought(tab) is none
  expect heading(tab) == "Turning sticky"

  for _ in 0..4 { tab.key_repeat("+") }
  tab.key_up("+")
  wait(200ms)
  expect tab.value("Heat") == "37"

  // The slider's own keys work too, and having the focus doesn't swallow the others.
  tab.press_in("Heat", "left")
  wait(200ms)
  tab.key_down("-")
  tab.key_repeat("-")
  wait(200ms)
  expect tab.value("Heat") == "34"
}

// What the dial reads after each of these keys.
fn dial_after_each(tab: BrowserTab, keys: [Str]) -> List<Text> {
  var readings = List<Text>()
  for key in keys {
    playing.strike(tab, key)
    wait(200ms)
    readings.push(tab.value("Heat"))
  }

  readings
}

test "+ turns the dial up a degree, whether or not it took Shift to type it" {
  set_time_limit(5m)
  tab = playing.open_to_read()
  expect dial_after_each(tab, ["shift +", "+", "-", "-"]) == ["33", "34", "33", "32"]
}

test "a shifted + repeats while it's held, and stops at 60, wherever the focus is" {
  set_time_limit(5m)
  tab = playing.open_to_read()
  tab.focus(each("Fresh milk", "Heat"))
  tab.key_down("shift")
  tab.key_down("+")
  for (repeats, reading) in [(4, "37"), (30, "60")] {
    for _ in 0..repeats { tab.key_repeat("+") }
    wait(200ms)
    expect tab.value("Heat") == reading
  }
}

test "a shifted + takes over from the cheesemaker, and keeps her pot" {
  set_time_limit(5m)
  tab = playing.open_to_read()
  tab.click("Watch")
  wait(3s)
  expect thought(tab) is not none
  expect dial_after_each(tab, ["shift +"]) == ["33"]
  expect thought(tab) is none and heading(tab) == "Turning sticky"
}

test "a cut goes on to the floor, though a shifted + is typed halfway down" {
  set_time_limit(10m)
  tab = playing.open_to_look()
  playing.drip_across(tab)
  playing.stir(tab)
  wait(30s)
  tab.click("Cut")
  playing.point_at(tab, 33.0, -5.0)
  tab.pointer_down()
  playing.point_at(tab, 33.0, 16.0)
  tab.key_down("shift")
  expect dial_after_each(tab, ["+", "+"]) == ["33", "34"]
  tab.key_up("shift")
  expect heading(tab) == "Set, and partly cut"

  playing.point_at(tab, 33.0, 35.0)
  tab.pointer_up()
  wait(200ms)
  expect heading(tab) == "Cut and weeping"
}

test "no key turns the dial from the lift until there's fresh milk" {
  set_time_limit(5m)
  tab = playing.open_to_read()
  tab.type("Heat", "40")
  tab.click("Lift")
  expect dial_after_each(tab, ["shift +", "+", "-"]) == ["40", "40", "40"]
  tab.click("Fresh milk")
  expect dial_after_each(tab, ["shift +"]) == ["33"]
}

test "Shift, =, and the keys that zoom the browser leave the dial alone" {
  set_time_limit(5m)
  tab = playing.open_to_read()
  expect dial_after_each(tab, ["shift", "="]) == ["32", "32"]
  for held in ["ctrl", "meta"] {
    expect dial_after_each(tab, ["{held} +", "{held} shift +", "{held} -"]) == ["32", "32", "32"]
  }
}

test "a cut goes on while + is held, and a second finger on the dial does nothing" {
  set_time_limit(5m)
  tab = playing.open_to_look()
  tab.click("Cut")
  playing.finger_down(tab, 1, 4.0, -7.0)
  playing.finger_move(tab, 1, 14.0, -7.0)
  tab.key_down("+")
  tab.key_repeat("+")
  tab.key_up("+")
  tab.finger_down(css(".dial"), 100.0, 16.0, finger: 2)
  tab.finger_move(css(".dial"), 200.0, 16.0, finger: 2)
  playing.finger_move(tab, 1, 34.0, -7.0)
  expect freshly_cut(tab, [9.0, 24.0, 45.0]) == [9.0, 24.0] and tab.value("Heat") == "34"

  // Nor does it once the first is lifted, until it comes down afresh.
  tab.finger_up(finger: 1)
  tab.finger_move(css(".dial"), 100.0, 16.0, finger: 2)
  tab.finger_up(finger: 2)
  wait(200ms)
  expect tab.value("Heat") == "34"

  tab.finger_down(css(".dial"), 100.0, 16.0, finger: 2)
  tab.finger_move(css(".dial"), 400.0, 16.0, finger: 2)
  wait(200ms)
  expect tab.value("Heat") == "60"
}

test "the dial ignores the mouse while a finger has the tool, and a finger while the mouse has it" {
  set_time_limit(5m)
  tab = playing.open_to_look()
  if each(true, false) {
    playing.finger_down(tab, 1, 20.0, -6.0)
    tab.point_at(css(".dial"), 200.0, 16.0)
    tab.pointer_down()
    tab.pointer_up()
  } else {
    playing.point_at(tab, 20.0, -6.0)
    tab.pointer_down()
    tab.tap(css(".dial"))
  }

  wait(5s)
  expect tab.value("Heat") == "32" and gauge(tab, "Drops left") == "0"
}

test "a cut that ends over the dial doesn't turn it, and the mouse can then drag it" {
  set_time_limit(5m)
  tab = playing.open_to_read()
  tab.click("Cut")
  (dial, canvas) = (tab.bounding_box("Heat"), tab.bounding_box(css("canvas")))
  playing.point_at(tab, 50.0, -5.0)
  tab.pointer_down()
  tab.point_at(css("canvas"), dial.x + 20.0 - canvas.x, dial.y + 16.0 - canvas.y)
  tab.pointer_up()
  wait(200ms)
  expect tab.value("Heat") == "32"

  tab.point_at("Heat", 20.0, 16.0)
  tab.pointer_down()
  tab.point_at("Heat", dial.width + 50.0, 16.0)
  wait(200ms)
  expect tab.value("Heat") == "60" and buttons_on(tab) == ["Cut"]
}

test "a pot that's lifted as it warms holds its heat, and the dial is disabled until fresh milk" {
  set_time_limit(5m)
  tab = playing.open_to_read()
  tab.type("Heat", "55")
  wait(12.4s)
  tab.press_in("Heat", "l")
  wait(200ms)
  tab.press("+")
  wait(12s)
  expect tab.is_disabled("Heat") and heat_of(tab) == ("55", "44 °C")
  expect batch_cells(tab) == ["1", "Crumbs", "0 g", "0%", "44 °C"]

  tab.press("f")
  wait(200ms)
  expect tab.is_enabled("Heat") and heat_of(tab) == ("32", "32 °C")
}
