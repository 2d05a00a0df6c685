import test_tabs { BrowserTab, css, wait }
import ./page_tests/looking {
  color_at, colors_along, freshly_cut, is_blue, is_brown, is_curd, is_gold, is_lime, is_pale,
  is_steel, is_whey, is_wood, jets_at, look_after,
}
import ./page_tests/playing
import ./page_tests/reading { batch_cells, buttons_on, gauge, heading, headline, heat_of, thought }

with test_tabs

test "the first finger keeps the knife, and a second never cuts" {
  set_time_limit(5m)
  tab = playing.open_to_look()
  tab.click("Cut")
  playing.finger_down(tab, 1, 4.0, -7.0)
  playing.finger_move(tab, 1, 14.0, -7.0)
  playing.finger_down(tab, 2, 62.0, -7.0)
  playing.finger_move(tab, 1, 24.0, -7.0)
  playing.finger_move(tab, 2, 52.0, -7.0)
  expect freshly_cut(tab, [9.0, 19.0, 35.0, 57.0]) == [9.0, 19.0]

  // The first goes on cutting when the second is lifted, and the second doesn't when the first is.
  (lifted, left) = each((1, 2), (2, 1))
  tab.finger_up(finger: lifted)
  playing.finger_move(tab, left, 38.0, -7.0)
  cut: List<F64> = if left == 1 { [30.0] } else { [] }
  expect freshly_cut(tab, [30.0, 45.0]) == cut
}

test "a palm on a button doesn't take the tool from the mouse" {
  set_time_limit(5m)
  tab = playing.open_to_look()
  playing.point_at(tab, 20.0, -6.0)
  tab.pointer_down()
  wait(100ms)
  tab.tap("Cut")
  wait(5s)
  expect gauge(tab, "Drops left") == "0"
}

test "no button heeds the mouse while a finger has the tool, though the keyboard still works one" {
  set_time_limit(5m)
  tab = playing.open_to_look()
  playing.finger_down(tab, 1, 20.0, -6.0)
  for button in reading.buttons { tab.click(button) }
  wait(5s)
  expect gauge(tab, "Drops left") == "0"
  expect buttons_on(tab) == ["Drip"] and heading(tab) == "Turning sticky"

  tab.press_in("Stir", "enter")
  wait(200ms)
  expect buttons_on(tab) == ["Stir"]

  tab.finger_up()
  tab.click("Cut")
  wait(200ms)
  expect buttons_on(tab) == ["Cut"]
}

test "a touch that's interrupted lets go of the knife" {
  set_time_limit(5m)
  tab = playing.open_to_look()
  tab.click("Cut")
  playing.finger_down(tab, 1, 4.0, -7.0)
  playing.finger_move(tab, 1, 14.0, -7.0)
  tab.cancel_touch()
  playing.point_at(tab, 50.0, -7.0)
  expect freshly_cut(tab, [9.0, 30.0]) == [9.0]

  // The knife has followed the mouse.
  look_after(tab, 0s)
  expect is_steel(color_at(tab, 50.5, -18.0))
}

// A context menu can swallow a release, so the page hears a press and then moves with no button.
test "a mouse whose release was lost does nothing on its way to its next press" {
  set_time_limit(5m)
  tab = playing.open_to_look()
  tab.fire_event(css("canvas"), "pointerdown")
  wait(100ms)
  tab.fire_event(css("canvas"), "pointermove")
  wait(2s)
  expect gauge(tab, "Drops left") == "11"

  // Nor does it keep the tool from a finger.
  playing.finger_down(tab, 1, 20.0, -6.0)
  wait(250ms)
  expect gauge(tab, "Drops left") == "10"
}

test "a batch is made by hand" {
  set_time_limit(15m)
  tab = playing.open_to_look()
  playing.drip_across(tab)
  playing.stir(tab)
  playing.point_at(tab, 69.0, 20.0)
  look_after(tab, 30s)
  expect_a_firm_web(tab)

  tab.click("Cut")
  playing.drag(tab, [(33.0, -5.0), (33.0, 3.0)])
  expect headline(tab)
    == ["Set, and partly cut", "It's weeping already. Draw the knife right through."]

  playing.dice(tab)
  look_after(tab, 16s)
  expect_sunken_pieces(tab)

  tab.click("Lift")
  look_after(tab, 8s)
  expect colors_along(tab, (12.0, -5.5), (54.0, -5.5), 120).count(is_lime) > 1
  look_after(tab, 4s)
  expect_a_full_sieve(tab)

  // The cheese goes on the shelf, and the mouse sits beside it.
  tab.click("Fresh milk")
  look_after(tab, 300ms)
  expect is_gold(color_at(tab, 15.5, -15.0)) and not is_gold(color_at(tab, 36.0, -15.0))
  expect color_at(tab, 23.0, -14.0).r > color_at(tab, 33.0, -14.0).r + 40
}

test "the notebook explains a set pot that's been stirred apart, and forgets it with fresh milk" {
  set_time_limit(10m)
  tab = playing.open_to_look()
  playing.drip_across(tab)
  playing.stir(tab)
  wait(30s)
  expect heading(tab) == "Set and firm"

  for _ in 0..2 { playing.stir(tab) }
  expect not tab.is_disabled("Lift")
  expect headline(tab) == [
    "Broken curd",
    "The web is in pieces and may never set. You can cut it, or lift it as it is. Stirring too long does this.",
  ]

  playing.begin_again(tab)
  expect heading(tab) == "Warm milk"
}

test "the notebook asks for more rennet forty seconds after a single drop, until it gets some" {
  set_time_limit(10m)
  tab = playing.open_to_look()
  playing.drag(tab, [(33.0, -6.0)])
  wait(39s)
  let_it_rest = "Sticky specks are joining up, but no web spans the pot yet. Let it rest."
  expect headline(tab) == ["Knitting", let_it_rest]
  wait(2s)
  expect headline(tab) == ["Knitting", "It's slow to set. Drip in more rennet."]
  playing.drag(tab, [(10.0, -6.0)], pause: 250ms)
  expect headline(tab) == ["Knitting", let_it_rest]
}

test "a nicked young pot is told to wait, until the very frame at which its grip reads 80%" {
  set_time_limit(10m)
  tab = playing.open_to_look()
  playing.drip_across(tab)
  playing.stir(tab)
  tab.click("Cut")
  while grip_of(tab) < 65 { wait(500ms) }
  playing.drag(tab, [(33.0, -5.0), (33.0, 3.0)])
  expect grip_of(tab) < 80
  for _ in 0..300 {
    if grip_of(tab) >= 80 { break }
    expect headline(tab) == [
      "Set, and partly cut",
      "It's weeping already, but may still grow firmer. Wait a little before you cut on.",
    ]
    wait(67ms)
  }

  expect headline(tab)
    == ["Set, and partly cut", "It's weeping already. Draw the knife right through."]
}

fn grip_of(tab: BrowserTab) -> Int {
  gauge(tab, "Grip on fat").replace("%", "").to_int() else panic("the grip should be a percentage")
}

// The grams in the curd and in the whey, as the notebook shows them.
fn shown_split(tab: BrowserTab, figures: Str) -> (F64, F64) {
  [_, curd, whey] = tab.texts(figures) else panic("there should be three figures")
  (grams_after("Curd ", curd) else panic("{curd}"), grams_after("Whey ", whey) else panic("{whey}"))
}

fn grams_after(label: Str, text: Str) -> F64? {
  (try (try text.strip_prefix(label)).strip_suffix(" g")).replace(",", "").to_float()
}

// A line down the pot crosses strands of the web, the whey between them, and the blue chain.
fn expect_a_firm_web(tab: BrowserTab) {
  down = colors_along(tab, (30.0, 0.0), (30.0, 33.0), 100)
  expect down.count(is_pale) > 30 and down.count(is_whey) > 20
  expect 1 <= down.count(is_blue) < 15
  expect heading(tab) == "Set and firm"
  expect gauge(tab, "Drops left") == "0" and gauge(tab, "Moisture") is "78%" | "79%"
}

fn expect_sunken_pieces(tab: BrowserTab) {
  expect colors_along(tab, (5.0, 3.0), (61.0, 3.0), 20).count(is_whey) > 15
  expect colors_along(tab, (5.0, 28.0), (61.0, 28.0), 20).count(is_curd) > 8
  expect colors_along(tab, (1.0, 0.2), (65.0, 0.2), 65).count(is_gold) > 2
  expect is_steel(color_at(tab, 70.7, 2.0))
  expect heading(tab) == "Cut and weeping"
}

fn expect_a_full_sieve(tab: BrowserTab) {
  expect is_steel(color_at(tab, 10.0, -22.1))
  expect colors_along(tab, (12.0, -10.0), (54.0, -10.0), 20).count(is_curd) > 14
  expect colors_along(tab, (5.0, 28.0), (61.0, 28.0), 20).count(is_pale) < 3

  (protein, fat) = (shown_split(tab, css(".protein span")), shown_split(tab, css(".fat span")))
  expect (protein.0 + protein.1 - 330.0).abs() < 0.01 and protein.0 > 300.0
  expect (fat.0 + fat.1 - 360.0).abs() < 0.01 and 290.0 < fat.0 < 355.0
  filled = tab.bounding_box(css(".fat .bar div")).width / tab.bounding_box(css(".fat .bar")).width
  expect (filled - fat.0 / 360.0).abs() < 0.01

  [_, cheese, grams, fat_kept, hottest] = batch_cells(tab) else panic("there should be one batch")
  expect heading(tab) == "{cheese}, {grams}" and hottest == "32 °C"
  expect 950.0 < (grams_after("", grams) else 0.0) < 1200.0
  expect fat_kept == "{(fat.0 / 3.6 + 0.001).floor().to_fixed(0)}%"
}

test "the notebook follows a pot of plain milk through the sieve, even with no GPU" {
  set_time_limit(5m)
  tab = playing.open_to_watch()
  wait(1s)
  expect tab.is_visible("This page needs WebGPU to show the pot.")
  expect heading(tab) == "Warm milk"
  expect tab.texts(css(".protein span")) == ["330.0 g in the milk", "Curd 0.0 g", "Whey 330.0 g"]
  expect tab.texts(css(".fat span")) == ["360.0 g in the milk", "Curd 0.0 g", "Whey 360.0 g"]
  expect tab.texts(css(".gauges > div"))
    == ["Drops left 12", "Grip on fat 0%", "Moisture –", "Temperature 32 °C"]

  tab.click("Lift")
  wait(1s)
  expect heading(tab) == "Lifting" and tab.is_disabled("Lift")
  wait(11s)
  expect heading(tab) == "Crumbs, 0 g"
  expect batch_cells(tab) == ["1", "Crumbs", "0 g", "0%", "32 °C"]
  for width in [1280, 360] {
    tab.resize(width, 800)
    expect not tab.overflows_horizontally(css(".batches, .notebook"))
  }

  tab.click("Fresh milk")
  wait(1s)
  expect heading(tab) == "Warm milk" and not tab.is_disabled("Lift")
}

test "after six watched batches, the table fits, and its columns stand clearly apart" {
  set_time_limit(20m)
  tab = playing.open_to_watch()
  tab.resize(1200, 720)

  // She's cooking the sixth, and gets the warning that a visitor would.
  wait(370s)
  expect test_tabs.becomes_true(40s, () => gauge(tab, "Temperature") == "46 °C")
  expect headline(tab) == [
    "Cut and weeping",
    "The heat dries the pieces, but it's loosening their fat. Lift them soon, or turn it down to 40.",
  ]

  wait(60s)
  expect tab.texts(css("td:nth-child(2)"))
    == ["Alpine", "Fromage frais", "Brie", "Alpine", "Lean tomme", "Gouda"]

  // The test's browser hides scroll bars. At 822, the notebook is as narrow as one would leave it.
  for (width, height) in [(1200, 720), (822, 720), (390, 760), (360, 740)] {
    tab.resize(width, height)
    expect tab.count(css("th")) == 5
    expect not tab.overflows_horizontally(css(".notebook, .batches, th span, td"))
    words = tab.bounding_boxes(css("td > span"))
    expect words.all(cell => cell.height == words[0].height)
    for row in tab.bounding_boxes(css("th span, td > span")).chunks(5) {
      for k in 1..5 {
        (before, cell) = (row[k - 1], row[k])
        expect cell.x - (before.x + before.width) >= 14.0
      }
    }
  }
}

test "the notebook names a lift at once, whichever tick it begins at" {
  set_time_limit(5m)
  tab = playing.open_to_watch(frames_a_second: 60)
  for ticks in 0..10 {
    tab.click("Fresh milk")
    wait(50ms + 17ms * ticks)
    expect heading(tab) == "Warm milk"
    tab.click("Lift")
    wait(34ms)
    expect heading(tab) == "Lifting"
  }
}

const warm_milk: List<Text> = [
  "Warm milk",
  "Specks of protein drift among beads of fat. Press over the pot to drip in rennet.",
]

const turning_sticky: List<Text> = [
  "Turning sticky",
  "Specks blush as they meet the rennet. Stir now, so that it reaches them all.",
]

const hot_milk: List<Text> = ["Hot milk", "It's hot enough to kill rennet. Turn down the heat."]

fn drip_once(tab: BrowserTab) {
  playing.point_at(tab, 33.0, -6.0)
  tab.pointer_down()
  tab.pointer_up()
}

// Reads the notebook after each of `open_to_read`'s frames, which are 50ms apart.
fn expect_to_stay(tab: BrowserTab, words: List<Text>, time: Duration) {
  for _ in 0..time.ms() / 50 {
    wait(50ms)
    expect headline(tab) == words
  }
}

fn wait_for(tab: BrowserTab, words: List<Text>) {
  for _ in 0..20 {
    if headline(tab) == words { return }
    wait(50ms)
  }

  expect headline(tab) == words
}

test "a drop in milk that has stood for three seconds is news as soon as it lands" {
  set_time_limit(5m)
  tab = playing.open_to_read()
  wait(2.8s)
  drip_once(tab)
  expect_to_stay(tab, warm_milk, 400ms)
  wait(150ms)
  expect headline(tab) == turning_sticky
}

test "a drop in milk that's just been poured waits for Warm milk to be read, but its figure doesn't" {
  set_time_limit(5m)
  tab = playing.open_to_read()
  tab.click("Fresh milk")
  drip_once(tab)
  expect_to_stay(tab, warm_milk, 1.5s)
  expect gauge(tab, "Drops left") == "11"
  expect_to_stay(tab, warm_milk, 450ms)
  wait(150ms)
  expect_to_stay(tab, turning_sticky, 500ms)
}

// Turns the dial to 50, and then to 32 half a second after "Hot milk" has appeared.
fn open_to_scald() -> BrowserTab {
  tab = playing.open_to_read()
  tab.type("Heat", "50")
  wait(17.8s)
  expect headline(tab) == warm_milk
  wait_for(tab, hot_milk)
  wait(500ms)
  tab.type("Heat", "32")
  tab
}

test "Hot milk and its advice stay for two seconds, though the temperature falls at once" {
  set_time_limit(5m)
  tab = open_to_scald()
  wait(50ms)
  expect heat_of(tab) == ("32", "49 °C")
  expect_to_stay(tab, hot_milk, 1.4s)
  wait(50ms)
  expect_to_stay(tab, warm_milk, 500ms)
}

test "Hot milk that's hot again in time stays up, and later goes at once" {
  set_time_limit(5m)
  tab = open_to_scald()
  expect_to_stay(tab, hot_milk, 500ms)
  tab.type("Heat", "50")
  expect_to_stay(tab, hot_milk, 300ms)
  expect heat_of(tab) == ("50", "50 °C")
  expect_to_stay(tab, hot_milk, 1.7s)
  tab.type("Heat", "32")
  wait(50ms)
  expect headline(tab) == warm_milk
}

test "Hot milk goes straight to Turning sticky, if a drop has landed alive meanwhile" {
  set_time_limit(5m)
  tab = open_to_scald()
  drip_once(tab)
  expect_to_stay(tab, hot_milk, 1.45s)
  expect_to_stay(tab, turning_sticky, 500ms)
}

test "a heading that has only just appeared gets a warning of the heat at once" {
  set_time_limit(5m)
  tab = playing.open_to_read()
  tab.type("Heat", "49")
  wait(18s)
  drip_once(tab)
  wait_for(tab, turning_sticky)
  tab.type("Heat", "50")
  expect_to_stay(tab, turning_sticky, 950ms)
  wait(50ms)
  expect heat_of(tab) == ("50", "50 °C") and headline(tab) == [turning_sticky[0], hot_milk[1]]
}

test "Lifting and a new pot's Warm milk appear at once" {
  set_time_limit(5m)
  tab = playing.open_to_read()
  wait(300ms)
  tab.click("Lift")
  wait(50ms)
  expect heading(tab) == "Lifting" and tab.is_disabled("Lift")
  wait(450ms)
  tab.click(each("Fresh milk", "Watch"))
  wait(50ms)
  expect headline(tab) == warm_milk and tab.is_enabled("Lift")
}

test "the cheesemaker starts by herself, and a key takes the tools from her" {
  set_time_limit(5m)
  tab = playing.open_to_watch()
  wait(3s)
  expect heading(tab) == "Turning sticky"
  expect thought(tab) == "I'll let it grow firm, and then cut it into blocks."
  expect buttons_on(tab) == ["Drip", "Watch"]

  tab.press("c")
  wait(200ms)
  expect thought(tab) is none and buttons_on(tab) == ["Cut"]
}

test "a tool goes on working while its key is held down" {
  set_time_limit(5m)
  tab = playing.open_to_look()
  tab.key_down("d")
  playing.point_at(tab, 20.0, -6.0)
  tab.pointer_down()
  wait(100ms)
  tab.key_repeat("d")
  wait(5s)
  expect gauge(tab, "Drops left") == "0"
}

test "each key acts when it goes down, and not again as it repeats" {
  set_time_limit(5m)
  (key, other_tool) =
    each(("d", "Cut"), ("s", "Cut"), ("c", "Stir"), ("l", "Cut"), ("f", "Cut"), ("w", "Cut"))
  tab = playing.open_to_watch()
  begin_again_with(tab, other_tool)
  untouched = state_of(tab)
  tab.key_down(key)
  wait(200ms)
  expect state_of(tab) != untouched

  begin_again_with(tab, other_tool)
  tab.key_repeat(key)
  wait(200ms)
  expect state_of(tab) == untouched
}

// The buttons that are on, and then the heading.
fn state_of(tab: BrowserTab) -> List<Text> { buttons_on(tab) + [heading(tab)] }

fn begin_again_with(tab: BrowserTab, tool: Str) {
  tab.click("Fresh milk")
  tab.click(tool)
  wait(200ms)
}

// A letter names its key. Any other character takes Shift on some keyboards, and not on others.
fn ways_to_type(key: Str) -> List<Text> {
  if key[0] is 'A'..='Z' { [key.lower_ascii()] } else { [key, "shift {key}"] }
}

// What the page shows after these steps, from fresh milk with this tool in hand.
fn outcome(tab: BrowserTab, tool: Str, steps: fn()) -> List<Text> {
  begin_again_with(tab, tool)
  steps()
  wait(200ms)
  state_of(tab) + tab.texts(css(".dial span"))
}

test "each key that a tooltip offers does its control's job, however it's typed" {
  set_time_limit(5m)
  tab = playing.open_to_read()
  tool = each("Drip", "Cut")
  expect tab.count(css("[data-tip-keys]")) == tab.count(css(".tools > *"))
  for place in 1..=tab.count(css(".tools > *")) {
    control = css(".tools > :nth-child({place})")
    offered = tab.attribute(control, "data-tip-keys") else panic("each control has a key")
    for key in offered.words() {
      by_hand = outcome(tab, tool, () => match key {
        "+" => tab.type("Heat", "33")
        "-" => tab.type("Heat", "31")
        else => tab.click(control)
      })

      for typed in ways_to_type(key) {
        expect (typed, outcome(tab, tool, () => playing.strike(tab, typed))) == (typed, by_hand)
      }
    }
  }
}

test "on a phone, the tools fit and the notebook goes under the pot" {
  set_time_limit(5m)
  tab = playing.open_to_look(width: 360, height: 740)
  (tools, canvas) = (tab.bounding_box(css(".tools")), tab.bounding_box(css("canvas")))
  expect tools.x >= 0.0 and tools.x + tools.width <= 360.0 and canvas.width == 360.0
  expect tab.bounding_box(css(".stage")).y > canvas.height
}

test "on a phone, upright or on its side, the dial is on the screen and clear of the pot and flame" {
  set_time_limit(5m)
  (width, height) = each((360, 740), (320, 568), (740, 360), (932, 430))
  tab = playing.open_to_look(width: width, height: height)
  (dial, tools) = (tab.bounding_box("Heat"), tab.bounding_box(css(".tools")))
  expect dial.x >= 0.0 and dial.x + dial.width <= F64(width) and dial.width > 100.0
  expect dial.y + dial.height <= F64(height) and tools.y >= playing.pixel_of(tab, 33.0, 37.5).1
}

const tooltip = css("[role=tooltip]")

test "after the mouse has rested on a button, the dial turns at the first drag" {
  set_time_limit(5m)
  (width, height) = each((1024, 768), (1150, 720), (768, 1024))
  tab = playing.open_to_read()
  tab.resize(width, height)
  dial = tab.bounding_box("Heat")
  var covering = List<Text>()
  for button in reading.buttons {
    tab.type("Heat", "32")
    tab.hover(button)
    wait(1s)
    if tab.bounding_box(tooltip).overlaps(tab.bounding_box(css(".dial"))) { covering.push(button) }

    // 32 is three tenths of the way along.
    tab.point_at("Heat", dial.width * 0.3, dial.height / 2.0)
    tab.pointer_down()
    tab.point_at("Heat", dial.width + 20.0, dial.height / 2.0)
    tab.pointer_up()
    wait(100ms)
    expect (button, tab.value("Heat")) == (button, "60")
  }

  expect covering == []
}

// The shortest window has no room for a tooltip, unless it covers the dial.
test "in a window of any shape, no button's tooltip covers the dial or stops a press on the pot" {
  set_time_limit(10m)
  tab = playing.open_to_look()
  for width in [320, 500, 768, 1024, 1200, 1920] {
    for height in [120, 200, 400, 768, 1120] {
      tab.resize(width, height)
      (dial, canvas) = (tab.bounding_box(css(".dial")), tab.bounding_box(css("canvas")))
      for button in reading.buttons {
        tab.hover(button)
        wait(350ms)
        if height == 120 and not tab.is_visible(tooltip) { continue }
        tip = tab.bounding_box(tooltip)
        expect (width, height, button, tip.overlaps(dial)) == (width, height, button, false)

        // This fails if the pointer would hit the tooltip instead.
        (x, y) = (tip.x + tip.width / 2.0, tip.y + 1.0)
        if x < canvas.width and y < tab.bounding_box(css(".tools")).y {
          tab.point_at(css("canvas"), x, y)
        }
      }
    }
  }
}

test "where the dial takes a second row, the wood reaches the foot of the tools" {
  set_time_limit(10m)
  (width, height) = each((1000, 640), (390, 760), (760, 360))
  tab = playing.open_to_look(width: width, height: height)
  look_after(tab, 0s)
  (tools, canvas) = (tab.bounding_box(css(".tools")), tab.bounding_box(css("canvas")))
  expect canvas.y + canvas.height >= tools.y + tools.height
  for x in [tools.x - 10.0, tools.x + tools.width + 10.0] {
    for step in 0..=10 {
      expect is_wood(tab.color_at(css("canvas"), x, tools.y + tools.height * F64(step) / 10.0))
    }
  }

  // The pot and its flame are in sight, and the knife cuts where it's pressed.
  expect is_brown(color_at(tab, -0.6, 15.0)) and is_brown(color_at(tab, 66.6, 15.0))
  expect jets_at(tab, 37.0) == 20 and playing.pixel_of(tab, 33.0, 37.5).1 <= tools.y
  tab.click("Cut")
  playing.drag(tab, [(20.0, -7.0), (40.0, -7.0)])
  expect freshly_cut(tab, [18.0, 22.0, 38.0, 44.0]) == [22.0, 38.0]
}

test "in a window of any shape, the picture fills all that the notebook leaves" {
  set_time_limit(5m)
  tab = playing.open_to_read()
  for width in 320..=1920 by 100 {
    for height in 320..=1120 by 100 {
      tab.resize(width, height)
      notebook = tab.bounding_box(css(".notebook"))
      left = if notebook.x > 0.0 { (notebook.x, F64(height)) } else { (F64(width), notebook.y) }
      expect tab.bounding_box(css("canvas"))
        == test_tabs.BoundingBox { x: 0.0, y: 0.0, width: left.0, height: left.1 }
    }
  }
}

test "the pot follows the dial up and down, and fresh milk brings both back to 32" {
  set_time_limit(10m)
  tab = playing.open_to_read()
  expect heat_of(tab) == ("32", "32 °C")
  tab.type("Heat", "50")
  wait(10.2s)
  expect heat_of(tab) == ("50", "42 °C") and heading(tab) == "Warm milk"
  expect tab.texts(css(".dial span")) == ["Heat", "50 °C"]
  wait(8s)
  expect heat_of(tab) == ("50", "50 °C")
  expect headline(tab) == ["Hot milk", "It's hot enough to kill rennet. Turn down the heat."]

  tab.type("Heat", "20")
  wait(9.9s)
  expect heat_of(tab) == ("20", "45 °C")
  wait(50s)
  tab.press("-")
  wait(2s)
  expect heat_of(tab) == ("20", "20 °C") and heading(tab) == "Cool milk"

  tab.click("Fresh milk")
  wait(100ms)
  expect heat_of(tab) == ("32", "32 °C")
}

test "+ and - turn the dial by a degree, repeat, and take over from the cheesemaker" {
  set_time_limit(5m)
  tab = playing.open_to_watch()
  wait(3s)
  expect thought(tab) is not none
  tab.key_down("+")
  wait(200ms)
  expect tab.value("Heat") == "33" and thought(tab) is none
  expect heading(tab) == "Turning sticky"

  for _ in 0..4 { tab.key_repeat("+") }
  tab.key_up("+")
  wait(200ms)
  expect tab.value("Heat") == "37"

  // The slider's own keys work too, and having the focus doesn't swallow the others.
  tab.press_in("Heat", "left")
  wait(200ms)
  tab.key_down("-")
  tab.key_repeat("-")
  wait(200ms)
  expect tab.value("Heat") == "34"
}

// What the dial reads after each of these keys.
fn dial_after_each(tab: BrowserTab, keys: [Str]) -> List<Text> {
  var readings = List<Text>()
  for key in keys {
    playing.strike(tab, key)
    wait(200ms)
    readings.push(tab.value("Heat"))
  }

  readings
}

test "+ turns the dial up a degree, whether or not it took Shift to type it" {
  set_time_limit(5m)
  tab = playing.open_to_read()
  expect dial_after_each(tab, ["shift +", "+", "-", "-"]) == ["33", "34", "33", "32"]
}

test "a shifted + repeats while it's held, and stops at 60, wherever the focus is" {
  set_time_limit(5m)
  tab = playing.open_to_read()
  tab.focus(each("Fresh milk", "Heat"))
  tab.key_down("shift")
  tab.key_down("+")
  for (repeats, reading) in [(4, "37"), (30, "60")] {
    for _ in 0..repeats { tab.key_repeat("+") }
    wait(200ms)
    expect tab.value("Heat") == reading
  }
}

test "a shifted + takes over from the cheesemaker, and keeps her pot" {
  set_time_limit(5m)
  tab = playing.open_to_read()
  tab.click("Watch")
  wait(3s)
  expect thought(tab) is not none
  expect dial_after_each(tab, ["shift +"]) == ["33"]
  expect thought(tab) is none and heading(tab) == "Turning sticky"
}

test "a cut goes on to the floor, though a shifted + is typed halfway down" {
  set_time_limit(10m)
  tab = playing.open_to_look()
  playing.drip_across(tab)
  playing.stir(tab)
  wait(30s)
  tab.click("Cut")
  playing.point_at(tab, 33.0, -5.0)
  tab.pointer_down()
  playing.point_at(tab, 33.0, 16.0)
  tab.key_down("shift")
  expect dial_after_each(tab, ["+", "+"]) == ["33", "34"]
  tab.key_up("shift")
  expect heading(tab) == "Set, and partly cut"

  playing.point_at(tab, 33.0, 35.0)
  tab.pointer_up()
  wait(200ms)
  expect heading(tab) == "Cut and weeping"
}

test "no key turns the dial from the lift until there's fresh milk" {
  set_time_limit(5m)
  tab = playing.open_to_read()
  tab.type("Heat", "40")
  tab.click("Lift")
  expect dial_after_each(tab, ["shift +", "+", "-"]) == ["40", "40", "40"]
  tab.click("Fresh milk")
  expect dial_after_each(tab, ["shift +"]) == ["33"]
}

test "Shift, =, and the keys that zoom the browser leave the dial alone" {
  set_time_limit(5m)
  tab = playing.open_to_read()
  expect dial_after_each(tab, ["shift", "="]) == ["32", "32"]
  for held in ["ctrl", "meta"] {
    expect dial_after_each(tab, ["{held} +", "{held} shift +", "{held} -"]) == ["32", "32", "32"]
  }
}

test "a cut goes on while + is held, and a second finger on the dial does nothing" {
  set_time_limit(5m)
  tab = playing.open_to_look()
  tab.click("Cut")
  playing.finger_down(tab, 1, 4.0, -7.0)
  playing.finger_move(tab, 1, 14.0, -7.0)
  tab.key_down("+")
  tab.key_repeat("+")
  tab.key_up("+")
  tab.finger_down(css(".dial"), 100.0, 16.0, finger: 2)
  tab.finger_move(css(".dial"), 200.0, 16.0, finger: 2)
  playing.finger_move(tab, 1, 34.0, -7.0)
  expect freshly_cut(tab, [9.0, 24.0, 45.0]) == [9.0, 24.0] and tab.value("Heat") == "34"

  // Nor does it once the first is lifted, until it comes down afresh.
  tab.finger_up(finger: 1)
  tab.finger_move(css(".dial"), 100.0, 16.0, finger: 2)
  tab.finger_up(finger: 2)
  wait(200ms)
  expect tab.value("Heat") == "34"

  tab.finger_down(css(".dial"), 100.0, 16.0, finger: 2)
  tab.finger_move(css(".dial"), 400.0, 16.0, finger: 2)
  wait(200ms)
  expect tab.value("Heat") == "60"
}

test "the dial ignores the mouse while a finger has the tool, and a finger while the mouse has it" {
  set_time_limit(5m)
  tab = playing.open_to_look()
  if each(true, false) {
    playing.finger_down(tab, 1, 20.0, -6.0)
    tab.point_at(css(".dial"), 200.0, 16.0)
    tab.pointer_down()
    tab.pointer_up()
  } else {
    playing.point_at(tab, 20.0, -6.0)
    tab.pointer_down()
    tab.tap(css(".dial"))
  }

  wait(5s)
  expect tab.value("Heat") == "32" and gauge(tab, "Drops left") == "0"
}

test "a cut that ends over the dial doesn't turn it, and the mouse can then drag it" {
  set_time_limit(5m)
  tab = playing.open_to_read()
  tab.click("Cut")
  (dial, canvas) = (tab.bounding_box("Heat"), tab.bounding_box(css("canvas")))
  playing.point_at(tab, 50.0, -5.0)
  tab.pointer_down()
  tab.point_at(css("canvas"), dial.x + 20.0 - canvas.x, dial.y + 16.0 - canvas.y)
  tab.pointer_up()
  wait(200ms)
  expect tab.value("Heat") == "32"

  tab.point_at("Heat", 20.0, 16.0)
  tab.pointer_down()
  tab.point_at("Heat", dial.width + 50.0, 16.0)
  wait(200ms)
  expect tab.value("Heat") == "60" and buttons_on(tab) == ["Cut"]
}

test "a pot that's lifted as it warms holds its heat, and the dial is disabled until fresh milk" {
  set_time_limit(5m)
  tab = playing.open_to_read()
  tab.type("Heat", "55")
  wait(12.4s)
  tab.press_in("Heat", "l")
  wait(200ms)
  tab.press("+")
  wait(12s)
  expect tab.is_disabled("Heat") and heat_of(tab) == ("55", "44 °C")
  expect batch_cells(tab) == ["1", "Crumbs", "0 g", "0%", "44 °C"]

  tab.press("f")
  wait(200ms)
  expect tab.is_enabled("Heat") and heat_of(tab) == ("32", "32 °C")
}
