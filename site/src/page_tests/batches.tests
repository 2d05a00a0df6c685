// Whole batches, and what they leave in the table and on the shelf.
import test_tabs { BrowserTab, TestColor, css, wait }
import ./looking {
  color_at, colors_along, is_blue, is_curd, is_gold, is_lime, is_pale, is_steel, is_whey,
  look_after,
}
import ./playing
import ./reading { batch_cells, gauge, grip_of, heading, headline, thought }

with test_tabs

fn lift_and_wait(tab: BrowserTab, time: Duration) {
  tab.click("Lift")
  wait(time)
}

// The shelf is at -13, so this line goes through whatever stands on it.
fn colors_on_shelf(tab: BrowserTab) -> List<TestColor> {
  colors_along(tab, (1.0, -13.6), (65.0, -13.6), 65)
}

fn grams_after(label: Str, text: Str) -> F64? {
  (try (try text.strip_prefix(label)).strip_suffix(" g")).replace(",", "").to_float()
}

// The grams in the curd and in the whey, as the notebook shows them.
fn shown_split(tab: BrowserTab, figures: Str) -> (F64, F64) {
  [_, curd, whey] = tab.texts(figures) else panic("there should be three figures")
  (grams_after("Curd ", curd) else panic("{curd}"), grams_after("Whey ", whey) else panic("{whey}"))
}

// A line down the pot crosses strands of the web, the whey between them, and the blue chain.
fn expect_a_firm_web(tab: BrowserTab) {
  down = colors_along(tab, (30.0, 0.0), (30.0, 33.0), 100)
  expect down.count(is_pale) > 30 and down.count(is_whey) > 20
  expect 1 <= down.count(is_blue) < 15
  expect heading(tab) == "Set and firm"
  expect gauge(tab, "Drops left") == "0" and gauge(tab, "Moisture") is "78%" | "79%"
}

fn expect_sunken_pieces(tab: BrowserTab) {
  expect colors_along(tab, (5.0, 3.0), (61.0, 3.0), 20).count(is_whey) > 15
  expect colors_along(tab, (5.0, 28.0), (61.0, 28.0), 20).count(is_curd) > 8
  expect colors_along(tab, (1.0, 0.2), (65.0, 0.2), 65).count(is_gold) > 2
  expect is_steel(color_at(tab, 70.7, 2.0))
  expect heading(tab) == "Cut and weeping"
}

fn expect_a_full_sieve(tab: BrowserTab) {
  expect is_steel(color_at(tab, 10.0, -22.1))
  expect colors_along(tab, (12.0, -10.0), (54.0, -10.0), 20).count(is_curd) > 14
  expect colors_along(tab, (5.0, 28.0), (61.0, 28.0), 20).count(is_pale) < 3

  (protein, fat) = (shown_split(tab, css(".protein span")), shown_split(tab, css(".fat span")))
  expect (protein.0 + protein.1 - 330.0).abs() < 0.01 and protein.0 > 300.0
  expect (fat.0 + fat.1 - 360.0).abs() < 0.01 and 290.0 < fat.0 < 355.0
  filled = tab.bounding_box(css(".fat .bar div")).width / tab.bounding_box(css(".fat .bar")).width
  expect (filled - fat.0 / 360.0).abs() < 0.01

  [_, cheese, grams, fat_kept, hottest] = batch_cells(tab) else panic("there should be one batch")
  expect heading(tab) == "{cheese}, {grams}" and hottest == "32 °C"
  expect 950.0 < (grams_after("", grams) else 0.0) < 1200.0
  expect fat_kept == "{(fat.0 / 3.6 + 0.001).floor().to_fixed(0)}%"
}

test "the first cheese in README.md turns out as it says" {
  set_time_limit(15m)
  tab = playing.open_to_look()
  expect heading(tab) == "Warm milk"
  playing.drip_across(tab)
  expect gauge(tab, "Drops left") == "0"
  playing.stir(tab)
  wait(20s)
  expect test_tabs.becomes_true(20s, () => heading(tab) == "Set and firm" and grip_of(tab) >= 90)

  playing.cut_three_times(tab)
  expect heading(tab) == "Cut and weeping"
  wait(20s)
  lift_and_wait(tab, 12s)
  expect 1000.0 < (grams_after("Gouda, ", heading(tab)) else 0.0) < 1200.0
}

test "a batch is made by hand" {
  set_time_limit(15m)
  tab = playing.open_to_look()
  playing.drip_across(tab)
  playing.stir(tab)
  playing.point_at(tab, 69.0, 20.0)
  look_after(tab, 30s)
  expect_a_firm_web(tab)

  tab.click("Cut")
  playing.drag(tab, [(33.0, -5.0), (33.0, 3.0)])
  expect headline(tab)
    == ["Set, and partly cut", "It's weeping already. Draw the knife right through."]

  playing.dice(tab)
  look_after(tab, 16s)
  expect_sunken_pieces(tab)

  tab.click("Lift")
  look_after(tab, 8s)
  expect colors_along(tab, (12.0, -5.5), (54.0, -5.5), 120).count(is_lime) > 1
  look_after(tab, 4s)
  expect_a_full_sieve(tab)

  // The cheese goes on the shelf, and the mouse sits beside it.
  tab.click("Fresh milk")
  look_after(tab, 300ms)
  expect is_gold(color_at(tab, 15.5, -15.0)) and not is_gold(color_at(tab, 36.0, -15.0))
  expect color_at(tab, 23.0, -14.0).r > color_at(tab, 33.0, -14.0).r + 40
}

test "the notebook follows a pot of plain milk through the sieve, even with no GPU" {
  set_time_limit(5m)
  tab = playing.open_to_watch()
  wait(1s)
  expect tab.is_visible("This page needs WebGPU to show the pot.")
  expect heading(tab) == "Warm milk"
  expect tab.texts(css(".protein span")) == ["330.0 g in the milk", "Curd 0.0 g", "Whey 330.0 g"]
  expect tab.texts(css(".fat span")) == ["360.0 g in the milk", "Curd 0.0 g", "Whey 360.0 g"]
  expect tab.texts(css(".gauges > div"))
    == ["Drops left 12", "Grip on fat 0%", "Moisture –", "Temperature 32 °C"]

  lift_and_wait(tab, 1s)
  expect heading(tab) == "Lifting" and tab.is_disabled("Lift")
  wait(11s)
  expect heading(tab) == "Crumbs, 0 g"
  expect batch_cells(tab) == ["1", "Crumbs", "0 g", "0%", "32 °C"]
  for width in [1280, 360] {
    tab.resize(width, 800)
    expect not tab.overflows_horizontally(css(".batches, .notebook"))
  }

  tab.click("Fresh milk")
  wait(1s)
  expect heading(tab) == "Warm milk" and not tab.is_disabled("Lift")
}

test "after six watched batches, the table fits, and its columns stand clearly apart" {
  set_time_limit(20m)
  tab = playing.open_to_watch()
  tab.resize(1200, 720)

  // She's cooking the sixth, and gets the warning that a visitor would.
  wait(370s)
  expect test_tabs.becomes_true(40s, () => gauge(tab, "Temperature") == "46 °C")
  expect headline(tab) == [
    "Cut and weeping",
    "The heat dries the pieces, but it's loosening their fat. Lift them soon, or turn it down to 40.",
  ]

  wait(60s)
  expect tab.texts(css("td:nth-child(2)"))
    == ["Alpine", "Fromage frais", "Brie", "Alpine", "Lean tomme", "Gouda"]

  // The test's browser hides scroll bars. At 822, the notebook is as narrow as one would leave it.
  for (width, height) in [(1200, 720), (822, 720), (390, 760), (360, 740)] {
    tab.resize(width, height)
    expect tab.count(css("th")) == 5
    expect not tab.overflows_horizontally(css(".notebook, .batches, th span, td"))
    words = tab.bounding_boxes(css("td > span"))
    expect words.all(cell => cell.height == words[0].height)
    for row in tab.bounding_boxes(css("th span, td > span")).chunks(5) {
      for k in 1..5 {
        (before, cell) = (row[k - 1], row[k])
        expect cell.x - (before.x + before.width) >= 14.0
      }
    }
  }
}

test "a batch that's poured away while it drains doesn't count" {
  set_time_limit(5m)
  tab = playing.open_to_read()
  lift_and_wait(tab, 10s)
  tab.click("Fresh milk")
  wait(2s)
  expect tab.count(css("table")) == 0

  tab.click("Watch")
  wait(200ms)
  expect thought(tab) == "I'll let it grow firm, and then cut it into blocks."
}

test "a visitor's batch counts, so the cheesemaker goes on to her second recipe" {
  set_time_limit(5m)
  tab = playing.open_to_read()
  lift_and_wait(tab, 12s)
  expect tab.count(css("table")) == 1
  expect headline(tab)
    == ["Crumbs, 0 g", "Most of the protein ran away. Stir in rennet, and wait for the set."]

  tab.click("Watch")
  wait(200ms)
  expect thought(tab) == "Why wait? I'll cut this one soon after it sets."
}

test "a batch that weighs nothing gets a row, but brings no cheese or mouse to the shelf" {
  set_time_limit(5m)
  tab = playing.open_to_look()
  look_after(tab, 0s)
  bare = colors_on_shelf(tab)
  tab.set_gpu_drawing(false)
  lift_and_wait(tab, 12s)
  tab.click("Fresh milk")
  look_after(tab, 300ms)
  expect batch_cells(tab) == ["1", "Crumbs", "0 g", "0%", "32 °C"]

  // The jug is there.
  expect is_pale(color_at(tab, 4.0, -19.0)) and colors_on_shelf(tab) == bare
}

test "the table has the latest batch first, until it's sorted by heat, one way and then the other" {
  set_time_limit(5m)
  tab = playing.open_to_read()
  for degrees in ["36", "41", "34"] {
    playing.begin_again(tab)
    tab.type("Heat", degrees)
    wait(10s)
    lift_and_wait(tab, 12s)
  }

  numbers = css("td:first-child")
  expect tab.texts(numbers) == ["3", "2", "1"]
  tab.click("Hottest")
  expect tab.texts(numbers) == ["3", "1", "2"]
  tab.click("Hottest")
  expect tab.texts(numbers) == ["2", "1", "3"]
}
