// Which finger or mouse has the tool.
import test_tabs { css, wait }
import ./looking { color_at, freshly_cut, is_steel, look_after }
import ./playing
import ./reading { buttons_on, gauge, heading }

with test_tabs

test "the first finger keeps the knife, and a second never cuts" {
  set_time_limit(5m)
  tab = playing.open_to_look()
  tab.click("Cut")
  playing.finger_down(tab, 1, 4.0, -7.0)
  playing.finger_move(tab, 1, 14.0, -7.0)
  playing.finger_down(tab, 2, 62.0, -7.0)
  playing.finger_move(tab, 1, 24.0, -7.0)
  playing.finger_move(tab, 2, 52.0, -7.0)
  expect freshly_cut(tab, [9.0, 19.0, 35.0, 57.0]) == [9.0, 19.0]

  // The first goes on cutting when the second is lifted, and the second doesn't when the first is.
  (lifted, left) = each((1, 2), (2, 1))
  tab.finger_up(finger: lifted)
  playing.finger_move(tab, left, 38.0, -7.0)
  cut: List<F64> = if left == 1 { [30.0] } else { [] }
  expect freshly_cut(tab, [30.0, 45.0]) == cut
}

test "a palm on a button doesn't take the tool from the mouse" {
  set_time_limit(5m)
  tab = playing.open_to_look()
  playing.point_at(tab, 20.0, -6.0)
  tab.pointer_down()
  wait(100ms)
  tab.tap("Cut")
  wait(5s)
  expect gauge(tab, "Drops left") == "0"
}

test "no button heeds the mouse while a finger has the tool, though the keyboard still works one" {
  set_time_limit(5m)
  tab = playing.open_to_look()
  playing.finger_down(tab, 1, 20.0, -6.0)
  for button in reading.buttons { tab.click(button) }
  wait(5s)
  expect gauge(tab, "Drops left") == "0"
  expect buttons_on(tab) == ["Drip"] and heading(tab) == "Turning sticky"

  tab.press_in("Stir", "enter")
  wait(200ms)
  expect buttons_on(tab) == ["Stir"]

  tab.finger_up()
  tab.click("Cut")
  wait(200ms)
  expect buttons_on(tab) == ["Cut"]
}

test "a touch that's interrupted lets go of the knife" {
  set_time_limit(5m)
  tab = playing.open_to_look()
  tab.click("Cut")
  playing.finger_down(tab, 1, 4.0, -7.0)
  playing.finger_move(tab, 1, 14.0, -7.0)
  tab.cancel_touch()
  playing.point_at(tab, 50.0, -7.0)
  expect freshly_cut(tab, [9.0, 30.0]) == [9.0]

  // The knife has followed the mouse.
  look_after(tab, 0s)
  expect is_steel(color_at(tab, 50.5, -18.0))
}

// A context menu can swallow a release, so the page hears a press and then moves with no button.
test "a mouse whose release was lost does nothing on its way to its next press" {
  set_time_limit(5m)
  tab = playing.open_to_look()
  tab.fire_event(css("canvas"), "pointerdown")
  wait(100ms)
  tab.fire_event(css("canvas"), "pointermove")
  wait(2s)
  expect gauge(tab, "Drops left") == "11"

  // Nor does it keep the tool from a finger.
  playing.finger_down(tab, 1, 20.0, -6.0)
  wait(250ms)
  expect gauge(tab, "Drops left") == "10"
}
