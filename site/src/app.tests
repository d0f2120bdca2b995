import test_tabs { css, open_tab, wait }

test "the clearing is drawn in the middle of the canvas" with test_tabs {
  tab = open_tab("/")
  wait(100ms)
  expect tab.color_at(css("#board"), 640.0, 400.0).a == 255
  expect tab.color_at(css("#board"), 5.0, 400.0).a == 0
}
