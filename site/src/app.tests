import test_tabs { css, open_tab, wait }
import ./helpers/keys { hold, played_by_keys }
import ./helpers/tabs { open_game }
import ./rules/levels

with test_tabs

test "the canvas fills the window" {
  tab = open_tab("/")
  tab.resize(900, 500)
  wait(100ms)
  expect tab.attribute(css("canvas"), "width") == "900"
  expect tab.attribute(css("canvas"), "height") == "500"
}

test "the canvas is named for where the crab is, on a leaning ledge and in flight" {
  tab = played_by_keys(levels.casting_on(), [:right(11), :mark, :right(13)])
  expect tab.name_of(css("canvas")) == "The crab is on a ledge with 1 row, leaning 1 left"
  hold(tab, "space", 250ms)
  expect tab.name_of(css("canvas")) == "The crab is in open water"
}

test "random clicks and keys don't break the page" {
  set_time_limit(120s)
  open_game().run_random_steps(30)
}
