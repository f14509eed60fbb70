import test_tabs
import ./helpers/keys { hold }
import ./helpers/tabs { choose_level, open_game, yarn_sum }

with test_tabs

test "after a click on Restart, Space tugs and gives the yarn back" {
  tab = open_game()
  choose_level(tab, "Frogging")
  tab.click("Restart")
  hold(tab, "right", 1500ms)
  hold(tab, "left", 1250ms)
  expect yarn_sum(tab) == "47 in reef + 153 on ball = 200"

  // The chain to the pin is 18 stitches, and the fling trails three on each beat.
  hold(tab, "space", 250ms)
  expect yarn_sum(tab) == "27 in reef + 173 on ball = 200"
}

test "muting is remembered" {
  tab = open_game()
  expect tab.attribute("Mute", "aria-pressed") == "false"
  tab.press("m")
  tab.reload()
  tab.click("Play")
  expect tab.attribute("Mute", "aria-pressed") == "true"
}
