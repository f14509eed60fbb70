// The game is paused while the help or the list of levels is open.
import test_tabs { wait }
import ./helpers/keys { hold }
import ./helpers/tabs { lead, open_game, yarn_sum }
import ./toolbar

with test_tabs

test "P pauses the bleach until the help is closed" {
  tab = open_game()
  hold(tab, "right", 1s)
  tab.press("p")
  wait(5s)
  expect tab.is_visible("Paused") and lead(tab) == "Bleach 31 behind"
  tab.press(each("escape", "p"))
  wait(1250ms)
  expect lead(tab) == "Bleach 30 behind"
}

test "the list of levels pauses the bleach, and lets go of the keys" {
  tab = open_game()
  tab.key_down("right")
  wait(1s)
  tab.click("Levels")
  wait(3s)
  expect lead(tab) == "Bleach 31 behind"
  tab.click("Close")
  wait(1250ms)
  expect lead(tab) == "Bleach 30 behind"
}

test "R restarts from the pause screen, which lists it" {
  tab = open_game()
  hold(tab, "right", 1s)
  tab.press("p")
  tab.press("r")
  expect not tab.is_visible("Paused") and lead(tab) == "Bleach 20 behind"
  hold(tab, "right", 500ms)
  expect yarn_sum(tab) == "26 in reef + 194 on ball = 220"
}

test "the browser's own Ctrl+P doesn't end a pause" {
  tab = open_game()
  tab.press("p")
  tab.press("ctrl+p")
  expect tab.is_visible("Paused")
}

test "each shortcut does the same on the pause screen as in play" {
  tool = each(toolbar.tools.filter(listed => listed.id != :help))
  screens = [false, true].map(is_paused => {
    tab = open_game()
    tab.store(:local, "muted", none)
    hold(tab, "right", 250ms)
    if is_paused { tab.press("p") }
    tab.press(tool.keys)
    if is_paused and tool.id == :mute { tab.click("Carry on") }
    screen = tab.screen()
    tab.close()
    screen
  })

  expect screens[1] == screens[0]
}
