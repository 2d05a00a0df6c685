// The keys, including those that turn the dial.
import test_tabs { BrowserTab, css, wait }
import ./playing
import ./reading { buttons_on, gauge, heading, thought }

with test_tabs

// The buttons that are on, and then the heading.
fn state_of(tab: BrowserTab) -> List<Text> { buttons_on(tab) + [heading(tab)] }

fn begin_again_with(tab: BrowserTab, tool: Str) {
  tab.click("Fresh milk")
  tab.click(tool)
  wait(200ms)
}

// What the page shows after these steps, from fresh milk with this tool in hand.
fn outcome(tab: BrowserTab, tool: Str, steps: fn()) -> List<Text> {
  begin_again_with(tab, tool)
  steps()
  wait(200ms)
  state_of(tab) + tab.texts(css(".dial span"))
}

// A letter names its key. Any other character takes Shift on some keyboards, and not on others.
fn ways_to_type(key: Str) -> List<Text> {
  if key[0] is 'A'..='Z' { [key.lower_ascii()] } else { [key, "shift {key}"] }
}

// What the dial reads after each of these keys.
fn dial_after_each(tab: BrowserTab, keys: [Str]) -> List<Text> {
  var readings = List<Text>()
  for key in keys {
    playing.strike(tab, key)
    wait(200ms)
    readings.push(tab.value("Heat"))
  }

  readings
}

test "the cheesemaker starts by herself, and a key takes the tools from her" {
  set_time_limit(5m)
  tab = playing.open_to_watch()
  wait(3s)
  expect heading(tab) == "Turning sticky"
  expect thought(tab) == "I'll let it grow firm, and then cut it into blocks."
  expect buttons_on(tab) == ["Drip", "Watch"]

  tab.press("c")
  wait(200ms)
  expect thought(tab) is none and buttons_on(tab) == ["Cut"]
}

test "a tool goes on working while its key is held down" {
  set_time_limit(5m)
  tab = playing.open_to_look()
  tab.key_down("d")
  playing.point_at(tab, 20.0, -6.0)
  tab.pointer_down()
  wait(100ms)
  tab.key_repeat("d")
  wait(5s)
  expect gauge(tab, "Drops left") == "0"
}

test "each key acts when it goes down, and not again as it repeats" {
  set_time_limit(5m)
  (key, other_tool) =
    each(("d", "Cut"), ("s", "Cut"), ("c", "Stir"), ("l", "Cut"), ("f", "Cut"), ("w", "Cut"))
  tab = playing.open_to_watch()
  begin_again_with(tab, other_tool)
  untouched = state_of(tab)
  tab.key_down(key)
  wait(200ms)
  expect state_of(tab) != untouched

  begin_again_with(tab, other_tool)
  tab.key_repeat(key)
  wait(200ms)
  expect state_of(tab) == untouched
}

test "each key that a tooltip offers does its control's job, however it's typed" {
  set_time_limit(5m)
  tab = playing.open_to_read()
  tool = each("Drip", "Cut")
  expect tab.count(css("[data-tip-keys]")) == tab.count(css(".tools > *"))
  for place in 1..=tab.count(css(".tools > *")) {
    control = css(".tools > :nth-child({place})")
    offered = tab.attribute(control, "data-tip-keys") else panic("each control has a key")
    for key in offered.words() {
      by_hand = outcome(tab, tool, () => match key {
        "+" => tab.type("Heat", "33")
        "-" => tab.type("Heat", "31")
        else => tab.click(control)
      })

      for typed in ways_to_type(key) {
        expect (typed, outcome(tab, tool, () => playing.strike(tab, typed))) == (typed, by_hand)
      }
    }
  }
}

test "a letter does nothing while Shift is held" {
  set_time_limit(5m)
  tab = playing.open_to_read()
  tab.click("Stir")
  tab.key_down("shift")
  for key in ["d", "c", "l", "f", "w"] {
    playing.strike(tab, key)
    wait(200ms)
    expect state_of(tab) == ["Stir", "Warm milk"] and thought(tab) is none
  }
}

test "+ and - turn the dial by a degree, repeat, and take over from the cheesemaker" {
  set_time_limit(5m)
  tab = playing.open_to_watch()
  wait(3s)
  expect thought(tab) is not none
  tab.key_down("+")
  wait(200ms)
  expect tab.value("Heat") == "33" and thought(tab) is none
  expect heading(tab) == "Turning sticky"

  for _ in 0..4 { tab.key_repeat("+") }
  tab.key_up("+")
  wait(200ms)
  expect tab.value("Heat") == "37"

  // The slider's own keys work too, and having the focus doesn't swallow the others.
  tab.press_in("Heat", "left")
  wait(200ms)
  tab.key_down("-")
  tab.key_repeat("-")
  wait(200ms)
  expect tab.value("Heat") == "34"
}

test "+ turns the dial up a degree, whether or not it took Shift to type it" {
  set_time_limit(5m)
  tab = playing.open_to_read()
  expect dial_after_each(tab, ["shift +", "+", "-", "-"]) == ["33", "34", "33", "32"]
}

test "a shifted + repeats while it's held, and stops at 60, wherever the focus is" {
  set_time_limit(5m)
  tab = playing.open_to_read()
  tab.focus(each("Fresh milk", "Heat"))
  tab.key_down("shift")
  tab.key_down("+")
  for (repeats, reading) in [(4, "37"), (30, "60")] {
    for _ in 0..repeats { tab.key_repeat("+") }
    wait(200ms)
    expect tab.value("Heat") == reading
  }
}

test "a shifted + takes over from the cheesemaker, and keeps her pot" {
  set_time_limit(5m)
  tab = playing.open_to_read()
  tab.click("Watch")
  wait(3s)
  expect thought(tab) is not none
  expect dial_after_each(tab, ["shift +"]) == ["33"]
  expect thought(tab) is none and heading(tab) == "Turning sticky"
}

test "a cut goes on to the floor, though a shifted + is typed halfway down" {
  set_time_limit(10m)
  tab = playing.open_to_look()
  playing.drip_across(tab)
  playing.stir(tab)
  wait(30s)
  tab.click("Cut")
  playing.point_at(tab, 33.0, -5.0)
  tab.pointer_down()
  playing.point_at(tab, 33.0, 16.0)
  tab.key_down("shift")
  expect dial_after_each(tab, ["+", "+"]) == ["33", "34"]
  tab.key_up("shift")
  expect heading(tab) == "Set, and partly cut"

  playing.point_at(tab, 33.0, 35.0)
  tab.pointer_up()
  wait(200ms)
  expect heading(tab) == "Cut and weeping"
}

test "no key turns the dial from the lift until there's fresh milk, wherever the focus was" {
  set_time_limit(5m)
  tab = playing.open_to_read()
  tab.type("Heat", "40")
  if each(true, false) {
    tab.click("Lift")
  } else {
    tab.press_in("Heat", "l")
    wait(200ms)
  }

  expect dial_after_each(tab, ["shift +", "+", "-"]) == ["40", "40", "40"]
  tab.click("Fresh milk")
  expect dial_after_each(tab, ["shift +"]) == ["33"]
}

test "Shift, =, and the keys that zoom the browser leave the dial alone" {
  set_time_limit(5m)
  tab = playing.open_to_read()
  expect dial_after_each(tab, ["shift", "="]) == ["32", "32"]
  for held in ["ctrl", "meta"] {
    expect dial_after_each(tab, ["{held} +", "{held} shift +", "{held} -"]) == ["32", "32", "32"]
  }
}
