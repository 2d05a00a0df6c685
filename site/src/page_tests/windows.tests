// The layout and the tooltips, in windows of many sizes.
import test_tabs { css, wait }
import ./looking { color_at, freshly_cut, is_brown, is_wood, jets_at, look_after }
import ./playing
import ./reading

with test_tabs

const tooltip = css("[role=tooltip]")

test "in a window of any shape, the picture fills all that the notebook leaves" {
  set_time_limit(5m)
  tab = playing.open_to_read()
  for width in 320..=1920 by 100 {
    for height in 320..=1120 by 100 {
      tab.resize(width, height)
      notebook = tab.bounding_box(css(".notebook"))
      left = if notebook.x > 0.0 { (notebook.x, F64(height)) } else { (F64(width), notebook.y) }
      expect tab.bounding_box(css("canvas"))
        == test_tabs.BoundingBox { x: 0.0, y: 0.0, width: left.0, height: left.1 }
    }
  }
}

test "where the dial takes a second row, the wood reaches the foot of the tools" {
  set_time_limit(10m)
  (width, height) = each((1000, 640), (390, 760), (760, 360))
  tab = playing.open_to_look(width: width, height: height)
  look_after(tab, 0s)
  (tools, canvas) = (tab.bounding_box(css(".tools")), tab.bounding_box(css("canvas")))
  expect canvas.y + canvas.height >= tools.y + tools.height
  for x in [tools.x - 10.0, tools.x + tools.width + 10.0] {
    for step in 0..=10 {
      expect is_wood(tab.color_at(css("canvas"), x, tools.y + tools.height * F64(step) / 10.0))
    }
  }

  // The pot and its flame are in sight, and the knife cuts where it's pressed.
  expect is_brown(color_at(tab, -0.6, 15.0)) and is_brown(color_at(tab, 66.6, 15.0))
  expect jets_at(tab, 37.0) == 20 and playing.pixel_of(tab, 33.0, 37.5).1 <= tools.y
  tab.click("Cut")
  playing.drag(tab, [(20.0, -7.0), (40.0, -7.0)])
  expect freshly_cut(tab, [18.0, 22.0, 38.0, 44.0]) == [22.0, 38.0]
}

test "on a phone, the tools fit and the notebook goes under the pot" {
  set_time_limit(5m)
  tab = playing.open_to_look(width: 360, height: 740)
  (tools, canvas) = (tab.bounding_box(css(".tools")), tab.bounding_box(css("canvas")))
  expect tools.x >= 0.0 and tools.x + tools.width <= 360.0 and canvas.width == 360.0
  expect tab.bounding_box(css(".stage")).y > canvas.height
}

test "on a phone, upright or on its side, the dial is on the screen and clear of the pot and flame" {
  set_time_limit(5m)
  (width, height) = each((360, 740), (320, 568), (740, 360), (932, 430))
  tab = playing.open_to_look(width: width, height: height)
  (dial, tools) = (tab.bounding_box("Heat"), tab.bounding_box(css(".tools")))
  expect dial.x >= 0.0 and dial.x + dial.width <= F64(width) and dial.width > 100.0
  expect dial.y + dial.height <= F64(height) and tools.y >= playing.pixel_of(tab, 33.0, 37.5).1
}

test "after the mouse has rested on a button, the dial turns at the first drag" {
  set_time_limit(5m)
  (width, height) = each((1024, 768), (1150, 720), (768, 1024))
  tab = playing.open_to_read()
  tab.resize(width, height)
  dial = tab.bounding_box("Heat")
  var covering = List<Text>()
  for button in reading.buttons {
    tab.type("Heat", "32")
    tab.hover(button)
    wait(1s)
    if tab.bounding_box(tooltip).overlaps(tab.bounding_box(css(".dial"))) { covering.push(button) }

    // 32 is three tenths of the way along.
    tab.point_at("Heat", dial.width * 0.3, dial.height / 2.0)
    tab.pointer_down()
    tab.point_at("Heat", dial.width + 20.0, dial.height / 2.0)
    tab.pointer_up()
    wait(100ms)
    expect (button, tab.value("Heat")) == (button, "60")
  }

  expect covering == []
}

// The shortest window has no room for a tooltip, unless it covers the dial.
test "in a window of any shape, no button's tooltip covers the dial or stops a press on the pot" {
  set_time_limit(10m)
  tab = playing.open_to_look()
  for width in [320, 500, 768, 1024, 1200, 1920] {
    for height in [120, 200, 400, 768, 1120] {
      tab.resize(width, height)
      (dial, canvas) = (tab.bounding_box(css(".dial")), tab.bounding_box(css("canvas")))
      for button in reading.buttons {
        tab.hover(button)
        wait(350ms)
        if height == 120 and not tab.is_visible(tooltip) { continue }
        tip = tab.bounding_box(tooltip)
        expect (width, height, button, tip.overlaps(dial)) == (width, height, button, false)

        // This fails if the pointer would hit the tooltip instead.
        (x, y) = (tip.x + tip.width / 2.0, tip.y + 1.0)
        if x < canvas.width and y < tab.bounding_box(css(".tools")).y {
          tab.point_at(css("canvas"), x, y)
        }
      }
    }
  }
}
