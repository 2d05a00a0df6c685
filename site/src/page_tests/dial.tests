// The dial, and the temperature that follows it. Its keys are in keys.tests.
import test_tabs { css, wait }
import ./looking { freshly_cut }
import ./playing
import ./reading { batch_cells, buttons_on, gauge, heading, headline, heat_of }

with test_tabs

test "the pot follows the dial up and down, and fresh milk brings both back to 32" {
  set_time_limit(10m)
  tab = playing.open_to_read()
  expect heat_of(tab) == ("32", "32 °C")
  tab.type("Heat", "50")
  wait(10.2s)
  expect heat_of(tab) == ("50", "42 °C") and heading(tab) == "Warm milk"
  expect tab.texts(css(".dial span")) == ["Heat", "50 °C"]
  wait(8s)
  expect heat_of(tab) == ("50", "50 °C")
  expect headline(tab) == ["Hot milk", "It's hot enough to kill rennet. Turn down the heat."]

  tab.type("Heat", "20")
  wait(9.9s)
  expect heat_of(tab) == ("20", "45 °C")
  wait(50s)
  tab.press("-")
  wait(2s)
  expect heat_of(tab) == ("20", "20 °C") and heading(tab) == "Cool milk"

  tab.click("Fresh milk")
  wait(100ms)
  expect heat_of(tab) == ("32", "32 °C")
}

test "at five frames a second the pot warms slowly, since a frame is four ticks at most" {
  set_time_limit(5m)
  tab = playing.open_to_watch(frames_a_second: 5)
  playing.begin_again(tab)
  tab.type("Heat", "60")
  wait(15.5s)
  expect heat_of(tab) == ("60", "37 °C")
}

test "a pot that's lifted as it warms holds its heat, and the dial is disabled until fresh milk" {
  set_time_limit(5m)
  tab = playing.open_to_read()
  tab.type("Heat", "55")
  wait(12.4s)
  tab.press_in("Heat", "l")
  wait(12.2s)
  expect tab.is_disabled("Heat") and heat_of(tab) == ("55", "44 °C")
  expect batch_cells(tab) == ["1", "Crumbs", "0 g", "0%", "44 °C"]

  tab.press("f")
  wait(200ms)
  expect tab.is_enabled("Heat") and heat_of(tab) == ("32", "32 °C")
}

test "a cut goes on while + is held, and a second finger on the dial does nothing" {
  set_time_limit(5m)
  tab = playing.open_to_look()
  tab.click("Cut")
  playing.finger_down(tab, 1, 4.0, -7.0)
  playing.finger_move(tab, 1, 14.0, -7.0)
  tab.key_down("+")
  tab.key_repeat("+")
  tab.key_up("+")
  tab.finger_down(css(".dial"), 100.0, 16.0, finger: 2)
  tab.finger_move(css(".dial"), 200.0, 16.0, finger: 2)
  playing.finger_move(tab, 1, 34.0, -7.0)
  expect freshly_cut(tab, [9.0, 24.0, 45.0]) == [9.0, 24.0] and tab.value("Heat") == "34"

  // Nor does it once the first is lifted, until it comes down afresh.
  tab.finger_up(finger: 1)
  tab.finger_move(css(".dial"), 100.0, 16.0, finger: 2)
  tab.finger_up(finger: 2)
  wait(200ms)
  expect tab.value("Heat") == "34"

  tab.finger_down(css(".dial"), 100.0, 16.0, finger: 2)
  tab.finger_move(css(".dial"), 400.0, 16.0, finger: 2)
  wait(200ms)
  expect tab.value("Heat") == "60"
}

test "the dial ignores the mouse while a finger has the tool, and a finger while the mouse has it" {
  set_time_limit(5m)
  tab = playing.open_to_look()
  if each(true, false) {
    playing.finger_down(tab, 1, 20.0, -6.0)
    tab.point_at(css(".dial"), 200.0, 16.0)
    tab.pointer_down()
    tab.pointer_up()
  } else {
    playing.point_at(tab, 20.0, -6.0)
    tab.pointer_down()
    tab.tap(css(".dial"))
  }

  wait(5s)
  expect tab.value("Heat") == "32" and gauge(tab, "Drops left") == "0"
}

test "a cut that ends over the dial doesn't turn it, and the mouse can then drag it" {
  set_time_limit(5m)
  tab = playing.open_to_read()
  tab.click("Cut")
  (dial, canvas) = (tab.bounding_box("Heat"), tab.bounding_box(css("canvas")))
  playing.point_at(tab, 50.0, -5.0)
  tab.pointer_down()
  tab.point_at(css("canvas"), dial.x + 20.0 - canvas.x, dial.y + 16.0 - canvas.y)
  tab.pointer_up()
  wait(200ms)
  expect tab.value("Heat") == "32"

  tab.point_at("Heat", 20.0, 16.0)
  tab.pointer_down()
  tab.point_at("Heat", dial.width + 50.0, 16.0)
  wait(200ms)
  expect tab.value("Heat") == "60" and buttons_on(tab) == ["Cut"]
}
