// The crab follows a route by itself behind the title, and for "Show me how".
import test_tabs { css, role, wait }
import ./helpers/keys { hold }
import ./helpers/tabs { choose_level, flip_tight_ball, open_game, open_page, yarn_sum }

with test_tabs

test "the crab on the title screen plays on, and earns the player nothing" {
  set_time_limit(120s)
  tab = open_page()
  expect tab.is_visible(role(:img, "The crab is on a ledge with 6 rows"))
  wait(20s)
  tab.press("space")
  expect tab.texts(css("h1")) == ["1 Casting On"] and tab.stored_keys(:local).is_empty()
}

test "Show me plays the level, ignores the keys, and then hands it over unfinished" {
  set_time_limit(120s)
  tab = open_game()
  tab.click("Show me how")
  hold(tab, "left", 2s)
  expect yarn_sum(tab) == "44 in reef + 176 on ball = 220" and tab.is_visible("My turn")
  wait(17s)
  expect yarn_sum(tab) == "20 in reef + 200 on ball = 220" and not tab.is_visible("My turn")
  expect tab.stored_keys(:local).is_empty()
}

test "Show me how reaches the cool water on a tight ball, and saves nothing" {
  set_time_limit(240s)
  (name, last_sum) = each(
    ("Stair Stitch", "411 in reef + 9 on ball = 420"),
    ("Short Ball", "73 in reef + 47 on ball = 120"),
    ("Zigzag", "190 in reef + 5 on ball = 195"),
  )
  tab = open_game()
  tab.resize(320, 240)
  flip_tight_ball(tab)
  choose_level(tab, name)
  tab.click("Show me how")

  // Only the end of a try hands it over.
  var sum = ""
  while tab.is_visible("My turn") {
    sum = yarn_sum(tab)
    wait(500ms)
  }

  expect sum == last_sum and tab.stored_keys(:local).is_empty()
}
