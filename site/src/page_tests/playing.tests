// Helpers for tests that play the page. Their places are in the pot's units.
import test_tabs { BrowserTab, css, open_blank_tab, open_tab, wait }

// Opens the page with no GPU, which is quicker, and leaves the cheesemaker at work.
pub fn open_to_watch(frames_a_second: Int = 15) -> BrowserTab {
  tab = open_tab("/")
  tab.set_frame_rate(frames_a_second)
  tab
}

// The same, but takes the tools. At 15 frames a second, the pot's clock would fall a little behind.
pub fn open_to_read() -> BrowserTab {
  tab = open_to_watch(frames_a_second: 20)
  begin_again(tab)
  tab
}

// Opens the page with a GPU, and takes the tools. Drawing is slow in software, so it's off until a
// test looks.
pub fn open_to_look(width: Int = 860, height: Int = 540) -> BrowserTab {
  tab = open_blank_tab()
  tab.add_gpu()
  tab.resize(width, height)
  tab.set_frame_rate(15)
  tab.visit("/")
  tab.set_gpu_drawing(false)
  begin_again(tab)
  tab
}

pub fn begin_again(tab: BrowserTab) {
  tab.click("Fresh milk")
  wait(200ms)
}

// This is worked out apart from the camera's code, so that it checks where things are drawn.
pub fn pixel_of(tab: BrowserTab, x: F64, y: F64) -> (F64, F64) {
  frame = tab.bounding_box(css(".pot-frame"))
  scale = min(frame.height / 70.0, frame.width / 76.0)
  (frame.width / 2.0 + (x - 33.0) * scale, frame.height / 2.0 + (y - 11.0) * scale)
}

pub fn point_at(tab: BrowserTab, x: F64, y: F64) {
  (column, row) = pixel_of(tab, x, y)
  tab.point_at(css("canvas"), column, row)
}

pub fn finger_down(tab: BrowserTab, finger: Int, x: F64, y: F64) {
  (column, row) = pixel_of(tab, x, y)
  tab.finger_down(css("canvas"), column, row, finger: finger)
}

pub fn finger_move(tab: BrowserTab, finger: Int, x: F64, y: F64) {
  (column, row) = pixel_of(tab, x, y)
  tab.finger_move(css("canvas"), column, row, finger: finger)
}

// Holds down these keys, such as "shift +", and lets go. The page hears just those, whereas
// `tab.press` has an American keyboard, on which + always comes with Shift and - never does.
pub fn strike(tab: BrowserTab, keys: Str) {
  held = keys.words().list()
  for key in held { tab.key_down(key) }
  for key in held.reversed() { tab.key_up(key) }
}

// Presses at the first place, moves through the rest with a pause at each, and lets go.
pub fn drag(tab: BrowserTab, places: [(F64, F64)], pause: Duration = 70ms) {
  tab.set_gpu_drawing(false)
  for k, (x, y) in places {
    point_at(tab, x, y)
    if k == 0 { tab.pointer_down() }
    wait(pause)
  }

  tab.pointer_up()
}

pub fn drip_across(tab: BrowserTab) {
  tab.click("Drip")
  drag(tab, List.filled_by(12, k => (3.0 + F64(k) * 5.5, -7.0)), pause: 400ms)
}

pub fn stir(tab: BrowserTab) {
  tab.click("Stir")
  drag(
    tab,
    List.filled_by(
      60,
      k => (33.0 + (F64(k) * 0.16).sin() * 25.0, 16.0 + (F64(k) * 0.32).sin() * 11.0),
    ),
  )
}

pub fn cut_three_times(tab: BrowserTab) {
  tab.click("Cut")
  for x in [16.5, 33.0, 49.5] { drag(tab, [(x, -5.0), (x, 35.0)]) }
}

// Cuts the curd into eight blocks, and takes the knife away.
pub fn dice(tab: BrowserTab) {
  cut_three_times(tab)
  drag(tab, [(-2.0, 16.0), (70.0, 16.0)])
}
