import test_tabs { css, open_blank_tab, wait }

test "the milk is drawn" with test_tabs {
  tab = open_blank_tab()
  tab.add_gpu()
  tab.resize(480, 360)
  tab.visit("/")
  tab.set_gpu_drawing(false)
  wait(3s)
  tab.set_gpu_drawing(true)
  wait(50ms)
  expect tab.color_at(css("canvas"), 240.0, 200.0).g > 100
}
