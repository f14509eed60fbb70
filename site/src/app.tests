import test_tabs { css, open_tab, role, wait }
import ./helpers/keys { finish_first_level, hold }
import ./helpers/tabs { all_listed, choose_level, lead, open_game, open_page, yarn_sum }

with test_tabs

test "the canvas fills the window" {
  tab = open_tab("/")
  tab.resize(900, 500)
  wait(100ms)
  expect tab.attribute(css("canvas"), "width") == "900"
  expect tab.attribute(css("canvas"), "height") == "500"
}

test "holding an arrow walks the crab, and each pass adds a row" {
  tab = open_game()
  expect tab.is_visible(role(:img, "The crab is on a rock"))
  tab.key_down("right")
  wait(3s)
  expect tab.is_visible(role(:img, "The crab is on a ledge with 1 row"))
}

test "the gauge shows the yarn in the reef, the yarn on the ball, and the bleach" {
  tab = open_game()
  expect yarn_sum(tab) == "20 in reef + 200 on ball = 220" and lead(tab) == "Bleach 20 behind"

  // It's 8 steps to the pin and 16 across, and then the crab stands at the edge for a second.
  hold(tab, "right", 3s)
  expect yarn_sum(tab) == "44 in reef + 176 on ball = 220" and lead(tab) == "Bleach 41 behind"
  whole = tab.bounding_box(css(".bar")).width
  parts = tab.bounding_boxes(css(".bar div")).map(part => (part.width / whole * 220.0).round())
  expect parts == [3.0, 41.0, 176.0]
}

test "finishing a level leads to the next, and is remembered" {
  set_time_limit(120s)
  tab = open_game()
  finish_first_level(tab)

  // That's 102 beats of pacing, 16 back up the fold, 2 to hook, and 21 along the shelf.
  expect tab.is_visible("Cool water!") and tab.is_visible("11.8 s, without the pearl.")
  tab.press("enter")
  expect tab.texts(css("h1")) == ["2 Stair Stitch"] and not tab.is_visible("Cool water!")
  tab.reload()
  expect tab.is_visible("Continue at level 2")
  expect all_listed(tab)[..2] == ["Best 11.8 s", "Not finished"]
  tab.click("Levels")
  expect tab.is_visible("0 of 13 pearls")
}

test "a tug that falls short ends the try, and Space starts another" {
  tab = open_game()
  hold(tab, "right", 2s)
  hold(tab, "space", 2s)
  expect tab.is_visible("Not enough floor")
  hold(tab, "space", 250ms)
  wait(2s)
  expect not tab.is_visible("Not enough floor") and lead(tab) == "Bleach 20 behind"
}

test "restarting just after a try has ended leaves no card behind" {
  tab = open_game()
  hold(tab, "left", 1750ms)
  expect lead(tab) == "Bleach 0 behind"
  tab.press("r")
  wait(1s)
  expect not tab.is_visible("Bleached!")
  hold(tab, "left", 3s)
  expect tab.is_visible("Bleached!")
}

test "the list of levels pauses the bleach, and lets go of the keys" {
  tab = open_game()
  tab.key_down("right")
  wait(1s)
  tab.click("Levels")
  wait(3s)
  expect lead(tab) == "Bleach 31 behind"
  tab.click("Close")
  wait(1250ms)
  expect lead(tab) == "Bleach 30 behind"
}

test "after a click on Restart, Space tugs and gives the yarn back" {
  tab = open_game()
  choose_level(tab, "Frogging")
  tab.click("Restart")
  hold(tab, "right", 1500ms)
  hold(tab, "left", 1250ms)
  expect yarn_sum(tab) == "47 in reef + 153 on ball = 200"

  // The chain to the pin is 18 stitches, and the fling trails three on each beat.
  hold(tab, "space", 250ms)
  expect yarn_sum(tab) == "27 in reef + 173 on ball = 200"
}

test "the crab on the title screen plays on, and earns the player nothing" {
  set_time_limit(120s)
  tab = open_page()
  expect tab.is_visible(role(:img, "The crab is on a ledge with 6 rows"))
  wait(20s)
  tab.press("space")
  expect tab.texts(css("h1")) == ["1 Casting On"] and tab.stored_keys(:local).is_empty()
}

test "Show me plays the level, ignores the keys, and then hands it over unfinished" {
  set_time_limit(120s)
  tab = open_game()
  tab.click("Show me how")
  hold(tab, "left", 2s)
  expect yarn_sum(tab) == "44 in reef + 176 on ball = 220" and tab.is_visible("My turn")
  wait(17s)
  expect yarn_sum(tab) == "20 in reef + 200 on ball = 220" and not tab.is_visible("My turn")
  expect tab.stored_keys(:local).is_empty()
}

test "the pad's buttons walk while they're held, and a click or Enter takes one step" {
  tab = open_game()
  tab.point_at("Right", 10.0, 10.0)
  tab.pointer_down()
  wait(500ms)
  tab.point_at(css("canvas"), 100.0, 200.0)
  tab.pointer_up()
  wait(500ms)
  expect yarn_sum(tab) == "26 in reef + 194 on ball = 220"
  tab.click("Left")
  wait(500ms)
  expect yarn_sum(tab) == "25 in reef + 195 on ball = 220"
  tab.press_in("Left", "enter")
  wait(500ms)
  expect yarn_sum(tab) == "24 in reef + 196 on ball = 220"
}

test "the pad lights up the moves that can be made" {
  tab = open_game()
  expect tab.count(css(".ready")) == 0
  hold(tab, "right", 2s)
  expect tab.name_of(css(".ready")) == "Tug, not safe"
}

test "it fits a phone, where an interrupted touch stops the crab" {
  tab = open_game(size: (360, 740), has_touch: true)
  for box in tab.bounding_boxes(css("button, .sum")) {
    expect box.x >= 0.0 and box.x + box.width <= 360.0
  }

  tab.finger_down("Right", 10.0, 10.0)
  wait(500ms)
  tab.cancel_touch()
  wait(500ms)
  tab.tap("Right")
  wait(500ms)
  expect yarn_sum(tab) == "27 in reef + 193 on ball = 220"
}

test "all six buttons fit side by side on a phone, each wide enough for a thumb" {
  width = each(320, 390)
  tab = open_game()
  tab.resize(width, 800)
  boxes = tab.bounding_boxes(css(".pad button"))
  var edge = 0.0
  for box in boxes {
    expect box.x >= edge and box.width >= 44.0 and box.y == boxes[0].y
    edge = box.x + box.width
  }

  expect boxes.size == 6 and edge <= F64(width)
}

test "an empty ball is pointed out, and walking back unpicks some as the advice says" {
  set_time_limit(120s)
  tab = open_game()
  choose_level(tab, "Short Ball")
  hold(tab, "right", 1s)
  hold(tab, "left", 1250ms)
  hold(tab, "right", 1750ms)
  hold(tab, "left", 2s)
  hold(tab, "right", 2500ms)
  hold(tab, "left", 3s)
  hold(tab, "right", 2s)
  expect yarn_sum(tab) == "150 in reef + 0 on ball = 150"
  expect tab.has_text(css("footer p"), "out of yarn")
  hold(tab, "left", 250ms)
  expect yarn_sum(tab) == "147 in reef + 3 on ball = 150"
  expect not tab.has_text(css("footer p"), "out of yarn")
}

test "P pauses the bleach until the help is closed" {
  tab = open_game()
  hold(tab, "right", 1s)
  tab.press("p")
  wait(5s)
  expect tab.is_visible("Paused") and lead(tab) == "Bleach 31 behind"
  tab.press(each("escape", "p"))
  wait(1250ms)
  expect lead(tab) == "Bleach 30 behind"
}

test "muting is remembered" {
  tab = open_game()
  expect tab.attribute("Mute", "aria-pressed") == "false"
  tab.press("m")
  tab.reload()
  tab.click("Play")
  expect tab.attribute("Mute", "aria-pressed") == "true"
}

test "the crab stops at the pin where it finishes a row, until the key is pressed again" {
  tab = open_game()
  choose_level(tab, "Over the Top")

  // It starts with 16 stitches, and it's 6 more to the pin and 10 across. Urchins lie just beyond.
  hold(tab, "right", 3s)
  expect yarn_sum(tab) == "32 in reef + 408 on ball = 440"
  hold(tab, "right", 1500ms)
  expect tab.is_visible("Stung!")
}

test "a menu that's opened just as a try ends holds back the card until it's closed" {
  tab = open_game()
  hold(tab, "left", 1750ms)
  tab.press("l")
  wait(2s)
  expect tab.count(css(".ending")) == 0
  tab.click("Close")
  wait(1s)
  expect tab.is_focused("Try again")
}

test "the list counts the pearls that have been saved" {
  tab = open_game()
  tab.store(:local, "progress", `{"finished":{"Frogging":{"beats":90,"has_pearl":true}}}`)
  expect all_listed(tab)[2..5] == ["Not finished", "Best 7.5 s, pearl", "Not finished"]
  tab.click("Levels")
  expect tab.is_visible("1 of 13 pearls")
}

test "a player who had finished the ten old levels keeps them, and has three new ones to play" {
  old_levels = [
    "Casting On", "Stair Stitch", "Over the Top", "Frogging", "Short Ball", "Pincushion",
    "Buying Time", "Parasol", "Jelly Tide", "Binding Off",
  ]
  bests =
    List.filled_by(10, i => "\"{old_levels[i]}\":\{\"beats\":{12 * (i + 1)},\"has_pearl\":true}")
  tab = open_game()
  tab.store(:local, "progress", "\{\"finished\":\{{bests.join(",")}}}")
  tab.reload()
  expect tab.is_visible("Continue at level 10")
  results = all_listed(tab)
  expect results[..9] == List.filled_by(9, i => "Best {i + 1}.0 s, pearl")
  expect results[9..] == ["Not finished", "Not finished", "Not finished", "Best 10.0 s, pearl"]
  tab.click("Levels")
  expect tab.is_visible("10 of 13 pearls")
  tab.click(css(".levels b", text: "Binding Off"))
  expect tab.texts(css("h1")) == ["13 Binding Off"]
}

test "random clicks and keys don't break the page" {
  set_time_limit(120s)
  open_game().run_random_steps(30)
}

test "a fling through the pearl is counted at the end" {
  set_time_limit(120s)
  tab = open_game()
  choose_level(tab, "Frogging")
  hold(tab, "right", 1500ms)
  hold(tab, "left", 1500ms)
  hold(tab, "right", 1750ms)
  hold(tab, "left", 2250ms)
  hold(tab, "right", 1250ms)
  tab.press("space")
  hold(tab, "right", 3500ms)
  expect tab.has_text(css(".ending"), "with the pearl")
  tab.click("Levels")
  expect tab.is_visible("1 of 13 pearls")
}

test "R restarts from the pause screen, which lists it" {
  tab = open_game()
  hold(tab, "right", 1s)
  tab.press("p")
  tab.press("r")
  expect not tab.is_visible("Paused") and lead(tab) == "Bleach 20 behind"
  hold(tab, "right", 500ms)
  expect yarn_sum(tab) == "26 in reef + 194 on ball = 220"
}

test "the browser's own Ctrl+P doesn't end a pause" {
  tab = open_game()
  tab.press("p")
  tab.press("ctrl+p")
  expect tab.is_visible("Paused")
}

test "each shortcut does the same on the pause screen as in play" {
  tool = each(toolbar.tools.filter(listed => listed.id != :help))
  screens = [false, true].map(is_paused => {
    tab = open_game()
    tab.store(:local, "muted", none)
    hold(tab, "right", 250ms)
    if is_paused { tab.press("p") }
    tab.press(tool.keys)
    if is_paused and tool.id == :mute { tab.click("Carry on") }
    screen = tab.screen()
    tab.close()
    screen
  })

  expect screens[1] == screens[0]
}

test "letting go of Space after a long tug leaves the card up" {
  tab = open_game()
  hold(tab, "right", 2s)
  tab.key_down("space")
  wait(2s)
  tab.key_repeat("space")
  tab.key_up("space")
  expect tab.is_visible("Not enough floor")
}

test "no key that's still down from a try presses a button on its card" {
  set_time_limit(120s)
  key = each("space", "enter", "left", "right", "up", "down")
  tab = open_game()
  tab.focus("Left")
  hold(tab, "left", 1500ms)
  tab.key_down(key)
  hold(tab, "a", 1500ms)
  tab.key_repeat(key)
  tab.key_up(key)
  expect tab.is_visible("Bleached!") and tab.is_focused("Try again")
}

test "whichever way a phone is held, a dialog opens with its heading and its focus in view" {
  (width, height) = each((844, 390), (320, 568))
  tab = open_game()
  tab.resize(width, height)
  tab.click(each("Levels", "Pause and help"))
  wait(500ms)
  for box in [css("dialog h2"), css("dialog :focus")].map(part => tab.bounding_box(part)) {
    expect box.y > 0.0 and box.y + box.height < F64(height)
  }
}
