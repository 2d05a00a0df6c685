// The notebook's headings and advice, and when they appear.
import test_tabs { BrowserTab, wait }
import ./playing
import ./reading { gauge, grip_of, heading, headline, heat_of }

with test_tabs

const warm_milk: List<Text> = [
  "Warm milk",
  "Specks of protein drift among beads of fat. Press over the pot to drip in rennet.",
]

const turning_sticky: List<Text> = [
  "Turning sticky",
  "Specks blush as they meet the rennet. Stir now, so that it reaches them all.",
]

const hot_milk: List<Text> = ["Hot milk", "It's hot enough to kill rennet. Turn down the heat."]

// Reads the notebook after each of `open_to_read`'s frames, which are 50ms apart.
fn expect_to_stay(tab: BrowserTab, words: List<Text>, time: Duration) {
  for _ in 0..time.ms() / 50 {
    wait(50ms)
    expect headline(tab) == words
  }
}

fn wait_for(tab: BrowserTab, words: List<Text>) {
  for _ in 0..20 {
    if headline(tab) == words { return }
    wait(50ms)
  }

  expect headline(tab) == words
}

fn drip_once(tab: BrowserTab) {
  playing.point_at(tab, 33.0, -6.0)
  tab.pointer_down()
  tab.pointer_up()
}

// Turns the dial to 50, and then to 32 half a second after "Hot milk" has appeared.
fn open_to_scald() -> BrowserTab {
  tab = playing.open_to_read()
  tab.type("Heat", "50")
  wait(17.8s)
  expect headline(tab) == warm_milk
  wait_for(tab, hot_milk)
  wait(500ms)
  tab.type("Heat", "32")
  tab
}

test "the notebook explains a set pot that's been stirred apart, and forgets it with fresh milk" {
  set_time_limit(10m)
  tab = playing.open_to_look()
  playing.drip_across(tab)
  playing.stir(tab)
  wait(30s)
  expect heading(tab) == "Set and firm"

  for _ in 0..2 { playing.stir(tab) }
  expect not tab.is_disabled("Lift")
  expect headline(tab) == [
    "Broken curd",
    "The web is in pieces and may never set. You can cut it, or lift it as it is. Stirring too long does this.",
  ]

  playing.begin_again(tab)
  expect heading(tab) == "Warm milk"
}

test "the notebook asks for more rennet forty seconds after a single drop, until it gets some" {
  set_time_limit(10m)
  tab = playing.open_to_look()
  playing.drag(tab, [(33.0, -6.0)])
  wait(39s)
  let_it_rest = "Sticky specks are joining up, but no web spans the pot yet. Let it rest."
  expect headline(tab) == ["Knitting", let_it_rest]
  wait(2s)
  expect headline(tab) == ["Knitting", "It's slow to set. Drip in more rennet."]
  playing.drag(tab, [(10.0, -6.0)], pause: 250ms)
  expect headline(tab) == ["Knitting", let_it_rest]
}

test "a nicked young pot is told to wait, until the very frame at which its grip reads 80%" {
  set_time_limit(10m)
  tab = playing.open_to_look()
  playing.drip_across(tab)
  playing.stir(tab)
  tab.click("Cut")
  while grip_of(tab) < 65 { wait(500ms) }
  playing.drag(tab, [(33.0, -5.0), (33.0, 3.0)])
  expect grip_of(tab) < 80
  for _ in 0..300 {
    if grip_of(tab) >= 80 { break }
    expect headline(tab) == [
      "Set, and partly cut",
      "It's weeping already, but may still grow firmer. Wait a little before you cut on.",
    ]
    wait(67ms)
  }

  expect headline(tab)
    == ["Set, and partly cut", "It's weeping already. Draw the knife right through."]
}

test "the notebook names a lift at once, whichever tick it begins at" {
  set_time_limit(5m)
  tab = playing.open_to_watch(frames_a_second: 60)
  for ticks in 0..10 {
    tab.click("Fresh milk")
    wait(50ms + 17ms * ticks)
    expect heading(tab) == "Warm milk"
    tab.click("Lift")
    wait(34ms)
    expect heading(tab) == "Lifting"
  }
}

test "Lifting and a new pot's Warm milk appear at once" {
  set_time_limit(5m)
  tab = playing.open_to_read()
  wait(300ms)
  tab.click("Lift")
  wait(50ms)
  expect heading(tab) == "Lifting" and tab.is_disabled("Lift")
  wait(450ms)
  tab.click(each("Fresh milk", "Watch"))
  wait(50ms)
  expect headline(tab) == warm_milk and tab.is_enabled("Lift")
}

test "a drop in milk that has stood for three seconds is news as soon as it lands" {
  set_time_limit(5m)
  tab = playing.open_to_read()
  wait(2.8s)
  drip_once(tab)
  expect_to_stay(tab, warm_milk, 400ms)
  wait(150ms)
  expect headline(tab) == turning_sticky
}

test "a drop in milk that's just been poured waits for Warm milk to be read, but its figure doesn't" {
  set_time_limit(5m)
  tab = playing.open_to_read()
  tab.click("Fresh milk")
  drip_once(tab)
  expect_to_stay(tab, warm_milk, 1.5s)
  expect gauge(tab, "Drops left") == "11"
  expect_to_stay(tab, warm_milk, 450ms)
  wait(150ms)
  expect_to_stay(tab, turning_sticky, 500ms)
}

test "Hot milk and its advice stay for two seconds, though the temperature falls at once" {
  set_time_limit(5m)
  tab = open_to_scald()
  wait(50ms)
  expect heat_of(tab) == ("32", "49 °C")
  expect_to_stay(tab, hot_milk, 1.4s)
  wait(50ms)
  expect_to_stay(tab, warm_milk, 500ms)
}

test "Hot milk that's hot again in time stays up, and later goes at once" {
  set_time_limit(5m)
  tab = open_to_scald()
  expect_to_stay(tab, hot_milk, 500ms)
  tab.type("Heat", "50")
  expect_to_stay(tab, hot_milk, 300ms)
  expect heat_of(tab) == ("50", "50 °C")
  expect_to_stay(tab, hot_milk, 1.7s)
  tab.type("Heat", "32")
  wait(50ms)
  expect headline(tab) == warm_milk
}

test "Hot milk goes straight to Turning sticky, if a drop has landed alive meanwhile" {
  set_time_limit(5m)
  tab = open_to_scald()
  drip_once(tab)
  expect_to_stay(tab, hot_milk, 1.45s)
  expect_to_stay(tab, turning_sticky, 500ms)
}

test "a heading that has only just appeared gets a warning of the heat at once" {
  set_time_limit(5m)
  tab = playing.open_to_read()
  tab.type("Heat", "49")
  wait(18s)
  drip_once(tab)
  wait_for(tab, turning_sticky)
  tab.type("Heat", "50")
  expect_to_stay(tab, turning_sticky, 950ms)
  wait(50ms)
  expect heat_of(tab) == ("50", "50 °C") and headline(tab) == [turning_sticky[0], hot_milk[1]]
}
