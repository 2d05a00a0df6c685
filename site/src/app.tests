import test_tabs { TestColor, css, wait }
import ./playing { color_at, look_after }

with test_tabs

fn is_pale(color: TestColor) -> Bool { color.r > 150 and color.g > 150 and color.b > 130 }
fn is_crimson(color: TestColor) -> Bool { color.r > color.g + 40 and color.b > color.g }
fn is_blue(color: TestColor) -> Bool { color.b > color.r + 60 }
fn is_whey(color: TestColor) -> Bool { color.g > color.r - 20 and color.g > color.b + 25 }
fn is_steel(color: TestColor) -> Bool { color.r > 100 and color.r <= color.b < color.r + 40 }
fn is_gold(color: TestColor) -> Bool { color.r > 230 and color.g > 160 and color.b < color.r - 90 }
fn is_brown(color: TestColor) -> Bool { color.r > color.g + 20 and color.g > color.b + 20 }

test "rennet leaves the dropper, and stains the milk under it" {
  set_time_limit(5m)
  tab = playing.open()
  playing.point_at(tab, 50.0, -6.0)
  look_after(tab, 1s)
  expect is_crimson(color_at(tab, 51.2, -10.0))
  expect not is_crimson(color_at(tab, 50.0, 5.0))

  playing.drag(tab, [(50.0, -6.0)])
  look_after(tab, 600ms)
  wait(300ms)
  expect [3.0, 5.0, 7.0].any(y => is_crimson(color_at(tab, 50.0, y)))
  expect [3.0, 5.0, 7.0].any(y => is_pale(color_at(tab, 16.0, y)))
}

test "the spoon is drawn at the pointer" {
  set_time_limit(5m)
  tab = playing.open()
  tab.click("Stir")
  playing.point_at(tab, 40.0, -8.0)
  look_after(tab, 1s)
  expect is_brown(color_at(tab, 40.0, -8.0)) and not is_brown(color_at(tab, 30.0, -8.0))
}

test "a batch is made by hand" {
  set_time_limit(10m)
  tab = playing.open()
  playing.drip_across(tab)
  playing.stir(tab)
  playing.point_at(tab, 69.0, 20.0)
  look_after(tab, 25s)

  // A line down the pot crosses strands of the web, the whey between them, and the blue chain.
  down_the_web = playing.colors_along(tab, (30.0, 0.0), (30.0, 33.0), 100)
  expect down_the_web.count(is_pale) > 20 and down_the_web.count(color => color.b < 130) > 20
  expect 1 <= down_the_web.count(is_blue) < 15

  playing.dice(tab)
  look_after(tab, 16s)
  expect playing.colors_along(tab, (5.0, 3.0), (61.0, 3.0), 20).count(is_whey) > 15
  expect playing.colors_along(tab, (5.0, 28.0), (61.0, 28.0), 20).count(is_pale) > 6
  expect is_steel(color_at(tab, 70.7, 2.0))

  tab.click("Lift")
  look_after(tab, 12s)
  expect is_steel(color_at(tab, 10.0, -22.1))
  expect playing.colors_along(tab, (12.0, -10.0), (54.0, -10.0), 20).count(is_pale) > 10
  expect playing.colors_along(tab, (5.0, 28.0), (61.0, 28.0), 20).count(is_pale) < 3

  tab.click("Fresh milk")
  look_after(tab, 300ms)
  expect is_gold(color_at(tab, 15.5, -15.0)) and not is_gold(color_at(tab, 36.0, -15.0))
  expect color_at(tab, 22.5, -14.0).r > color_at(tab, 32.5, -14.0).r + 40  // This is the mouse.
}

test "the notebook follows a pot of plain milk through the sieve, even with no GPU" {
  set_time_limit(5m)
  tab = test_tabs.open_tab("/")
  tab.set_frame_rate(15)
  wait(1s)
  expect tab.is_visible("This page needs WebGPU to show the pot.")
  expect tab.texts(css("h2")) == ["Warm milk"]
  expect tab.texts(css(".protein span")) == ["330.0 g in the milk", "Curd 0.0 g", "Whey 330.0 g"]
  expect tab.texts(css(".fat span")) == ["360.0 g in the milk", "Curd 0.0 g", "Whey 360.0 g"]
  expect tab.texts(css("dd")) == ["12", "0%", "–"]

  tab.click("Lift")
  wait(1s)
  expect tab.texts(css("h2")) == ["Lifting"] and tab.is_disabled("Lift")
  wait(11s)
  expect tab.texts(css("h2")) == ["Crumbs, 0 g"]
  expect tab.texts(css("td")) == ["1", "Crumbs", "0 g", "0%"]

  tab.click("Fresh milk")
  wait(1s)
  expect tab.texts(css("h2")) == ["Warm milk"] and not tab.is_disabled("Lift")
}

test "the cheesemaker starts by herself, and a key takes the tools from her" {
  set_time_limit(5m)
  tab = test_tabs.open_tab("/")
  tab.set_frame_rate(15)
  wait(3s)
  expect tab.texts(css("h2")) == ["Turning sticky"]
  expect tab.texts(css("q")) == ["I'll let it grow firm, and then cut it into blocks."]
  expect tab.texts(css("[aria-pressed=true]")) == ["Drip", "Watch"]

  tab.press("c")
  wait(200ms)
  expect tab.count(css("q")) == 0 and tab.texts(css("[aria-pressed=true]")) == ["Cut"]
}
