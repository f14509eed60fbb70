import test_tabs { css, open_tab, wait }

with test_tabs

test "the canvas fills the window" {
  tab = open_tab("/")
  tab.resize(900, 500)
  wait(100ms)
  expect tab.attribute(css("canvas"), "width") == "900"
  expect tab.attribute(css("canvas"), "height") == "500"
}
