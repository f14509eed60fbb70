// Which tries earn a knot.
import test_tabs { BrowserTab, css, role, wait }
import ./helpers/keys { finish_first_level, hold, hold_for_beats, played_by_keys }
import ./helpers/tabs { card_has_knot, flip_tight_ball, listed, open_game, yarn_sum }
import ./rules/levels

with test_tabs

// From Frogging's first pin, this makes four rows, goes 16 right, tugs, and walks on.
fn finish_frogging(tab: BrowserTab) {
  hold_for_beats(tab, [
    ("right", 14), ("left", 17), ("right", 21), ("left", 26), ("right", 16), ("space", 1),
  ])
  hold(tab, "right", 4s)
  expect tab.is_visible("Cool water!")
}

test "a tight finish earns a knot, which is kept with the pearl and the time" {
  set_time_limit(240s)
  level = levels.casting_on()
  tab = played_by_keys(level, level.route, is_tight: true)
  wait(1s)
  expect yarn_sum(tab) == "183 in reef + 7 on ball = 190"

  // That's 128 beats of pacing, 47 over the fold and back, 2 to hook, and 18 along the shelf.
  expect tab.is_visible("16.3 s, with the pearl.") and card_has_knot(tab)
  tab.click("Next level")
  expect yarn_sum(tab) == "18 in reef + 402 on ball = 420"
  expect listed(tab, "Casting On") == "Best 16.3 s, pearl, knot"
  tab.reload()
  tab.click("Levels")
  expect not tab.is_checked(role(:switch, "Tight ball"))
  expect tab.name_of(css(".levels .finished")).ends_with("Best 16.3 s, pearl, knot")
}

test "a knot needs no pearl" {
  set_time_limit(120s)
  tab = open_game()
  flip_tight_ball(tab)
  tab.click("Restart")
  finish_first_level(tab)
  expect card_has_knot(tab) and listed(tab, "Casting On") == "Best 11.8 s, knot"
}

test "turning the switch on partway through a try earns no knot" {
  set_time_limit(240s)
  tab = played_by_keys(levels.frogging(), [:right(4)])
  expect yarn_sum(tab) == "18 in reef + 182 on ball = 200"
  flip_tight_ball(tab)
  wait(250ms)
  expect yarn_sum(tab) == "18 in reef + 182 on ball = 200"
  expect not tab.has_text(css(".gauge"), "Tight")
  finish_frogging(tab)
  expect not card_has_knot(tab) and listed(tab, "Frogging").ends_with(" s, pearl")
  tab.click("Play again")
  expect yarn_sum(tab) == "14 in reef + 156 on ball = 170"
}

test "turning it off partway still earns the knot, and a usual try after that leaves it" {
  set_time_limit(240s)
  tab = played_by_keys(levels.frogging(), [:right(4)], is_tight: true)
  flip_tight_ball(tab)
  wait(250ms)
  finish_frogging(tab)
  expect yarn_sum(tab) == "72 in reef + 98 on ball = 170" and card_has_knot(tab)
  tab.click("Play again")
  wait(250ms)
  expect yarn_sum(tab) == "14 in reef + 186 on ball = 200"
  hold_for_beats(tab, [("right", 4)])
  finish_frogging(tab)
  expect not card_has_knot(tab) and listed(tab, "Frogging").ends_with(" s, pearl, knot")
}

test "a tight try that's lost earns nothing" {
  tab = open_game()
  flip_tight_ball(tab)
  tab.click("Restart")
  hold(tab, "left", 3s)
  expect not card_has_knot(tab) and tab.stored_keys(:local).is_empty()
}
