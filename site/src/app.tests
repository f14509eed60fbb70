import test_tabs { css, open_tab, wait }
import ./helpers/tabs { open_game }

with test_tabs

test "the canvas fills the window" {
  tab = open_tab("/")
  tab.resize(900, 500)
  wait(100ms)
  expect tab.attribute(css("canvas"), "width") == "900"
  expect tab.attribute(css("canvas"), "height") == "500"
}

test "random clicks and keys don't break the page" {
  set_time_limit(120s)
  open_game().run_random_steps(30)
}
