// Helpers for tests that look at the picture. Their places are in the pot's units.
import test_tabs { BrowserTab, TestColor, css, wait }
import ./playing { pixel_of }

pub fn is_pale(color: TestColor) -> Bool { color.r > 150 and color.g > 150 and color.b > 130 }
pub fn is_crimson(color: TestColor) -> Bool { color.r > color.g + 40 and color.b > color.g }
pub fn is_white(color: TestColor) -> Bool { color.r > 235 and color.g > 235 and color.b > 235 }
pub fn is_curd(color: TestColor) -> Bool { color.r > 210 and color.g > 150 }
pub fn is_blue(color: TestColor) -> Bool { color.b > color.r + 60 }
pub fn is_whey(color: TestColor) -> Bool { color.g > color.r - 20 and color.g > color.b + 25 }
pub fn is_steel(color: TestColor) -> Bool { color.r > 100 and color.r <= color.b < color.r + 40 }

pub fn is_gold(color: TestColor) -> Bool {
  color.r > 230 and color.g > 160 and color.b < color.r - 90
}

pub fn is_brown(color: TestColor) -> Bool { color.r > color.g + 20 and color.g > color.b + 20 }
pub fn is_flame(color: TestColor) -> Bool { color.b > 200 }
pub fn is_red(color: TestColor) -> Bool { color.r > 200 and color.g < 100 }
pub fn is_dark_gray(color: TestColor) -> Bool { color.r < 140 and (color.r - color.b).abs() < 15 }

pub fn is_lime(color: TestColor) -> Bool {
  color.g > 140 and color.g > color.r and color.g > color.b + 25
}

// The table is in shadow toward the corners, and darker still between its planks.
pub fn is_wood(color: TestColor) -> Bool { color.r > color.g > color.b and color.r > color.b + 10 }

// Lets some time pass unseen, and then draws.
pub fn look_after(tab: BrowserTab, time: Duration) {
  tab.set_gpu_drawing(false)
  wait(time)
  tab.set_gpu_drawing(true)
  wait(140ms)
}

pub fn color_at(tab: BrowserTab, x: F64, y: F64) -> TestColor {
  (column, row) = pixel_of(tab, x, y)
  tab.color_at(css("canvas"), column, row)
}

// The colors at evenly spaced places along a line.
pub fn colors_along(
  tab: BrowserTab,
  from: (F64, F64),
  to: (F64, F64),
  count: Int,
) -> List<TestColor> {
  var colors = List<TestColor>()
  for k in 0..count {
    along = F64(k) / F64(count - 1)
    colors.push(color_at(tab, from.0 + (to.0 - from.0) * along, from.1 + (to.1 - from.1) * along))
  }

  colors
}

// Which of these places, in the air over the pot, the knife has just been drawn through.
pub fn freshly_cut(tab: BrowserTab, places: [F64]) -> List<F64> {
  look_after(tab, 0s)
  found = places.filter(x => is_pale(color_at(tab, x, -7.0)))
  tab.set_gpu_drawing(false)
  wait(1s)
  found
}

// How many of the twenty jets reach up to this depth.
pub fn jets_at(tab: BrowserTab, y: F64) -> Int {
  colors_along(tab, (14.0, y), (52.0, y), 20).count(is_flame)
}
