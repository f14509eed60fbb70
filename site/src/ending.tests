import test_tabs { css, role, wait }
import ./helpers/keys { hold, played_by_keys }
import ./helpers/tabs { choose_level, lead, open_game, yarn_sum }
import ./rules/levels

with test_tabs

test "a tug that falls short ends the try, and Space starts another" {
  tab = open_game()
  hold(tab, "right", 2s)
  hold(tab, "space", 2s)
  expect tab.is_visible("Not enough floor")
  hold(tab, "space", 250ms)
  wait(2s)
  expect not tab.is_visible("Not enough floor") and lead(tab) == "Bleach 20 behind"
}

test "a fling through the pearl is counted at the end" {
  set_time_limit(120s)
  tab = open_game()
  choose_level(tab, "Frogging")
  hold(tab, "right", 1500ms)
  hold(tab, "left", 1500ms)
  hold(tab, "right", 1750ms)
  hold(tab, "left", 2250ms)
  hold(tab, "right", 1250ms)
  tab.press("space")
  hold(tab, "right", 3500ms)
  expect tab.has_text(css(".ending"), "with the pearl")
  tab.click("Levels")
  expect tab.is_visible("1 of 13 pearls")
}

test "the last level's card counts the pearls, and leads to the list of levels" {
  set_time_limit(300s)
  level = levels.binding_off()
  tab = played_by_keys(level, level.route)
  wait(1s)
  expect tab.is_visible("That's the top of the reef. You have 1 of its 13 pearls.")
  expect tab.texts(css(".ending button")) == ["Choose a level", "Play again"]
  tab.press("enter")
  expect tab.is_visible(role(:dialog, "The levels"))
}

test "a crab that's left with nothing to do gets a card, and saves nothing" {
  set_time_limit(240s)
  tab = played_by_keys(levels.over_the_top(), [:right(6), :pace(10), :right(57), :make(:drop)])
  expect tab.is_visible(role(:img, "The crab is on a rock"))
  expect yarn_sum(tab) == "440 in reef + 0 on ball = 440"
  wait(1s)
  expect tab.texts(css(".ending h2")) == ["Out of yarn"]
  expect tab.texts(css(".ending button")) == ["Try again", "Show me"]
  expect tab.stored_keys(:local).is_empty()
}

test "restarting just after a try has ended leaves no card behind" {
  tab = open_game()
  hold(tab, "left", 1750ms)
  expect lead(tab) == "Bleach 0 behind"
  tab.press("r")
  wait(1s)
  expect not tab.is_visible("Bleached!")
  hold(tab, "left", 3s)
  expect tab.is_visible("Bleached!")
}

test "a menu that's opened just as a try ends holds back the card until it's closed" {
  tab = open_game()
  hold(tab, "left", 1750ms)
  tab.press("l")
  wait(2s)
  expect tab.count(css(".ending")) == 0
  tab.click("Close")
  wait(1s)
  expect tab.is_focused("Try again")
}

test "letting go of Space after a long tug leaves the card up" {
  tab = open_game()
  hold(tab, "right", 2s)
  tab.key_down("space")
  wait(2s)
  tab.key_repeat("space")
  tab.key_up("space")
  expect tab.is_visible("Not enough floor")
}

test "no key that's still down from a try presses a button on its card" {
  set_time_limit(120s)
  key = each("space", "enter", "left", "right", "up", "down")
  tab = open_game()
  tab.focus("Left")
  hold(tab, "left", 1500ms)
  tab.key_down(key)
  hold(tab, "a", 1500ms)
  tab.key_repeat(key)
  tab.key_up(key)
  expect tab.is_visible("Bleached!") and tab.is_focused("Try again")
}
