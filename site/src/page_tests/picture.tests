// What the GPU draws.
import test_tabs { BrowserTab, wait }
import ./looking {
  color_at, colors_along, is_brown, is_crimson, is_dark_gray, is_gold, is_pale, is_red, is_white,
  jets_at, look_after,
}
import ./playing

with test_tabs

// Whether the thermometer's column is just short of, and just past, the mark for these degrees.
fn column_near(tab: BrowserTab, degrees: F64) -> List<Bool> {
  [degrees - 2.0, degrees + 2.0].map(
    mark => is_red(color_at(tab, 62.5, 8.0 - (mark - 20.0) * 0.35))
  )
}

// The wall over the pot is a dark blue, so it has little red unless there's steam in front of it.
fn steamy_places(tab: BrowserTab) -> Int {
  colors_along(tab, (30.0, -5.5), (58.0, -5.5), 20).count(color => color.r > 70)
}

test "the room, the pot and the milk are drawn, and again after the GPU has been lost" {
  set_time_limit(5m)
  tab = playing.open_to_look()
  for _ in 0..2 {
    look_after(tab, 4s)
    across = colors_along(tab, (1.0, 20.0), (65.0, 20.0), 150)
    expect across.count(is_pale) > 100
    expect 3 < across.count(is_gold) < 40 and 5 < across.count(is_white) < 60
    expect is_brown(color_at(tab, -0.6, 15.0)) and is_brown(color_at(tab, 66.6, 15.0))
    expect is_brown(color_at(tab, 40.0, -12.4)) and is_pale(color_at(tab, 4.0, -19.0))
    tab.lose_gpu(missing_for: 1s)
  }
}

test "rennet leaves the dropper, and stains the milk under it" {
  set_time_limit(5m)
  tab = playing.open_to_look()
  playing.point_at(tab, 50.0, -6.0)
  look_after(tab, 1s)
  expect is_crimson(color_at(tab, 51.2, -10.0))
  expect not is_crimson(color_at(tab, 50.0, 5.0))

  playing.drag(tab, [(50.0, -6.0)])
  look_after(tab, 0s)
  expect colors_along(tab, (50.0, -5.5), (50.0, -3.0), 8).any(is_crimson)
  look_after(tab, 460ms)
  wait(300ms)
  expect [3.0, 5.0, 7.0].any(y => is_crimson(color_at(tab, 50.0, y)))
  expect [3.0, 5.0, 7.0].any(y => is_pale(color_at(tab, 16.0, y)))
}

test "dead rennet is gray, and doesn't stain the milk" {
  set_time_limit(10m)
  tab = playing.open_to_look()
  tab.type("Heat", "50")
  look_after(tab, 19s)
  expect not colors_along(tab, (50.0, 1.0), (50.0, 7.0), 30).any(is_dark_gray)

  playing.drag(tab, [(50.0, -6.0)])
  look_after(tab, 700ms)
  down = colors_along(tab, (50.0, 1.0), (50.0, 7.0), 30)
  expect down.any(is_dark_gray) and not down.any(is_crimson)
}

test "the spoon is drawn at the pointer" {
  set_time_limit(5m)
  tab = playing.open_to_look()
  tab.click("Stir")
  playing.point_at(tab, 40.0, -8.0)
  look_after(tab, 1s)
  expect is_brown(color_at(tab, 40.0, -8.0)) and not is_brown(color_at(tab, 30.0, -8.0))
}

test "the knife leaves a line where it went, which then fades" {
  set_time_limit(5m)
  tab = playing.open_to_look()
  tab.click("Cut")
  playing.drag(tab, [(20.0, -7.0), (50.0, -7.0)])
  look_after(tab, 0s)
  expect is_pale(color_at(tab, 35.0, -7.0))
  look_after(tab, 1s)
  expect not is_pale(color_at(tab, 35.0, -7.0))
}

test "the flame, the thermometer and the steam show the heat" {
  set_time_limit(10m)
  tab = playing.open_to_look()
  look_after(tab, 0s)
  expect (jets_at(tab, 37.0), jets_at(tab, 34.8), steamy_places(tab)) == (20, 0, 0)
  expect column_near(tab, 32.0) == [true, false]

  tab.type("Heat", "40")
  look_after(tab, 1s)
  expect jets_at(tab, 34.8) > 10
  look_after(tab, 8s)
  expect (jets_at(tab, 37.0), jets_at(tab, 34.8), steamy_places(tab)) == (20, 0, 0)
  expect column_near(tab, 40.0) == [true, false]

  tab.type("Heat", "42")
  look_after(tab, 3s)
  expect steamy_places(tab) > 3

  tab.type("Heat", "20")
  look_after(tab, 0s)
  expect jets_at(tab, 37.0) == 0

  // The sieve holds the temperature, wherever the dial is.
  tab.click("Lift")
  look_after(tab, 0s)
  expect (jets_at(tab, 37.0), jets_at(tab, 34.8)) == (20, 0)
}
