import test_tabs { css, open_tab, role, wait }

with test_tabs

test "the canvas fills the window" {
  tab = open_tab("/")
  tab.resize(900, 500)
  wait(100ms)
  expect tab.attribute(css("canvas"), "width") == "900"
  expect tab.attribute(css("canvas"), "height") == "500"
}

test "holding an arrow walks the crab, and each pass adds a row" {
  tab = open_tab("/")
  tab.set_frame_rate(4)
  expect tab.is_visible(role(:img, "The crab is on a rock"))
  tab.key_down("right")
  wait(3s)
  expect tab.is_visible(role(:img, "The crab is on a ledge with 1 row"))
}
