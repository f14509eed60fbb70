// Earning a knot, and keeping it.
import test_tabs { BrowserTab, css, role, wait }
import ./helpers/keys { finish_first_level, go_beat_by_beat, hold, played_by_keys, time_for }
import ./helpers/tabs { choose_level, flip_tight_ball, listed, open_game, yarn_sum }
import ./rules/levels

with test_tabs

fn card_has_knot(tab: BrowserTab) -> Bool {
  expect tab.is_visible(css(".ending"))
  tab.has_text(css(".ending"), "you've earned a knot")
}

// Holds each key in turn for so many beats, in a tab that goes beat by beat.
fn go(tab: BrowserTab, strokes: [(Str, Int)]) {
  var gone = 0
  for (key, beats) in strokes {
    hold(tab, key, time_for(beats, gone))
    gone += beats
  }
}

// From Frogging's first pin, this makes four rows, goes 16 right, tugs, and walks on.
fn finish_frogging(tab: BrowserTab) {
  go(tab, [("right", 14), ("left", 17), ("right", 21), ("left", 26), ("right", 16), ("space", 1)])
  hold(tab, "right", 4s)
  expect tab.is_visible("Cool water!")
}

test "a tight finish earns a knot, which is kept with the pearl and the time" {
  set_time_limit(240s)
  level = levels.casting_on()
  tab = played_by_keys(level, level.route, is_tight: true)
  wait(1s)
  expect yarn_sum(tab) == "183 in reef + 7 on ball = 190"

  // That's 128 beats of pacing, 47 over the fold and back, 2 to hook, and 18 along the shelf.
  expect tab.is_visible("16.3 s, with the pearl.") and card_has_knot(tab)
  tab.click("Next level")
  expect yarn_sum(tab) == "18 in reef + 402 on ball = 420"
  expect listed(tab, "Casting On") == "Best 16.3 s, pearl, knot"
  tab.reload()
  tab.click("Levels")
  expect not tab.is_checked(role(:switch, "Tight ball"))
  expect tab.name_of(css(".levels .finished")).ends_with("Best 16.3 s, pearl, knot")
}

test "a knot needs no pearl" {
  set_time_limit(120s)
  tab = open_game()
  flip_tight_ball(tab)
  tab.click("Restart")
  finish_first_level(tab)
  expect card_has_knot(tab) and listed(tab, "Casting On") == "Best 11.8 s, knot"
}

test "turning the switch on partway through a try earns no knot" {
  set_time_limit(240s)
  tab = played_by_keys(levels.frogging(), [:right(4)])
  expect yarn_sum(tab) == "18 in reef + 182 on ball = 200"
  flip_tight_ball(tab)
  wait(250ms)
  expect yarn_sum(tab) == "18 in reef + 182 on ball = 200"
  expect not tab.has_text(css(".gauge"), "Tight")
  finish_frogging(tab)
  expect not card_has_knot(tab) and listed(tab, "Frogging").ends_with(" s, pearl")
  tab.click("Play again")
  expect yarn_sum(tab) == "14 in reef + 156 on ball = 170"
}

test "turning it off partway still earns the knot, and a usual try after that leaves it" {
  set_time_limit(240s)
  tab = played_by_keys(levels.frogging(), [:right(4)], is_tight: true)
  flip_tight_ball(tab)
  wait(250ms)
  finish_frogging(tab)
  expect yarn_sum(tab) == "72 in reef + 98 on ball = 170" and card_has_knot(tab)
  tab.click("Play again")
  wait(250ms)
  expect yarn_sum(tab) == "14 in reef + 186 on ball = 200"
  go(tab, [("right", 4)])
  finish_frogging(tab)
  expect not card_has_knot(tab) and listed(tab, "Frogging").ends_with(" s, pearl, knot")
}

test "a tight try that's lost earns nothing" {
  tab = open_game()
  flip_tight_ball(tab)
  tab.click("Restart")
  hold(tab, "left", 3s)
  expect not card_has_knot(tab) and tab.stored_keys(:local).is_empty()
}

test "Show me how reaches the cool water on a tight ball, and saves nothing" {
  set_time_limit(240s)
  (name, last_sum) = each(
    ("Stair Stitch", "411 in reef + 9 on ball = 420"),
    ("Short Ball", "73 in reef + 47 on ball = 120"),
    ("Zigzag", "190 in reef + 5 on ball = 195"),
  )
  tab = open_game()
  tab.resize(320, 240)
  flip_tight_ball(tab)
  choose_level(tab, name)
  tab.click("Show me how")

  // Only the end of a try hands it over.
  var sum = ""
  while tab.is_visible("My turn") {
    sum = yarn_sum(tab)
    wait(500ms)
  }

  expect sum == last_sum and tab.stored_keys(:local).is_empty()
}

test "a result from before there were knots has none, and keeps its time when it gets one" {
  set_time_limit(240s)
  tab = open_game()
  tab.store(:local, "progress", `{"finished":{"Casting On":{"beats":95,"has_pearl":false}}}`)
  tab.reload()
  expect listed(tab, "Casting On") == "Best 7.9 s"
  flip_tight_ball(tab)
  choose_level(tab, "Casting On")
  go_beat_by_beat(tab)
  go(tab, [("right", 24), ("left", 19), ("right", 23), ("left", 28), ("right", 34), ("left", 31)])
  go(tab, [("right", 16), ("up", 2), ("right", 21)])
  expect yarn_sum(tab) == "183 in reef + 7 on ball = 190"
  expect listed(tab, "Casting On") == "Best 7.9 s, pearl, knot"
}

test "a usual finish keeps a knot that another tab earned during the try" {
  set_time_limit(120s)
  tab = open_game()
  knotted = `{"finished":{"Casting On":{"beats":200,"has_pearl":false,"has_knot":true}}}`
  tab.store(:local, "progress", knotted, is_heard: false)
  finish_first_level(tab)
  expect not card_has_knot(tab) and listed(tab, "Casting On") == "Best 11.8 s, knot"
}
