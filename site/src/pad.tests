import test_tabs { BrowserTab, css, role, wait }
import ./helpers/keys { hold, played_by_keys }
import ./helpers/tabs {
  choose_level, lead, move_buttons, open_game, pull_shown, spare_markers, yarn_sum,
}
import ./rules/level { Level }
import ./rules/levels
import ./rules/point { Way }
import ./rules/route
import ./rules/same_steps { after_command }

fn advice_in(tab: BrowserTab) -> Text { tab.texts(css("footer p")).join("") }

test "an empty ball is pointed out, and walking back unpicks some as the advice says"
    with test_tabs {
  set_time_limit(120s)
  tab = open_game()
  choose_level(tab, "Short Ball")
  hold(tab, "right", 1s)
  hold(tab, "left", 1250ms)
  hold(tab, "right", 1750ms)
  hold(tab, "left", 2s)
  hold(tab, "right", 2500ms)
  hold(tab, "left", 3s)
  hold(tab, "right", 2s)
  expect yarn_sum(tab) == "150 in reef + 0 on ball = 150"
  expect tab.has_text(css("footer p"), "out of yarn")
  hold(tab, "left", 250ms)
  expect yarn_sum(tab) == "147 in reef + 3 on ball = 150"
  expect not tab.has_text(css("footer p"), "out of yarn")
}

test "with an empty ball on a rock, the advice is to walk back, and not to tug" with test_tabs {
  set_time_limit(120s)
  tab = played_by_keys(levels.short_ball(), [:right(1), :pace(6), :left(12), :wait(12)])
  expect yarn_sum(tab) == "150 in reef + 0 on ball = 150"
  expect advice_in(tab) == "You're out of yarn. Walk back to unpick some, or restart."
  tab.press("right")
  wait(250ms)
  expect yarn_sum(tab) == "149 in reef + 1 on ball = 150"
}

test "with an empty ball on the latest rows, the advice is to walk back or tug" with test_tabs {
  set_time_limit(120s)
  tab = played_by_keys(levels.short_ball(), [:right(1), :pace(6), :right(12)])
  expect yarn_sum(tab) == "150 in reef + 0 on ball = 150"
  expect advice_in(tab)
    == "You're out of yarn. Walk back to unpick some, tug to rip out your rows, or restart."
}

// A try at each point of a level's route where a shorter ball would run out.
fn every_empty_ball(level: Level) -> List<Game> {
  commands = route.commands(Game(level))
  var found = List<Game>()
  for yarn in level.head_start + 1..level.yarn {
    var game = Game(Level { ..level, yarn })
    for command in commands {
      if game.crab.yarn.ball > 0 { game.beat(command) }
    }

    if game.crab.yarn.ball == 0 { found.push(game) }
  }

  found
}

// Whether the last of these commands would wind any yarn back onto the ball.
fn winds_back(game: Game, commands: [Command]) -> Bool {
  var crab = game.crab, ball = 0
  for command in commands {
    ball = crab.yarn.ball
    crab = after_command(crab, game.reef, command)
  }

  crab.yarn.ball > ball
}

test "wherever the ball runs out, the advice names just what works, or else the try is over" {
  set_time_limit(240s)
  for game in every_empty_ball(levels.all[each(0..levels.all.size)]) {
    unpicks = Way.all.any(way => winds_back(game, [:walk(way)]))
    tugs = winds_back(game, [:launch(:tug)])
    turns_and_tugs = Way.all.any(way => winds_back(game, [:walk(way), :launch(:tug)]))
    said = advice(game).lower_ascii()
    if game.outcome is none {
      expect unpicks or tugs or turns_and_tugs
      expect said.contains("walk back") == unpicks
      expect said.contains("tug") == (tugs or turns_and_tugs)
      expect said.contains("turn round") == (turns_and_tugs and not tugs)
    } else {
      expect not said.contains("walk back") and not said.contains("tug")
    }
  }
}

test "the pad's buttons walk while they're held, and a click or Enter takes one step"
    with test_tabs {
  tab = open_game()
  tab.point_at("Right", 10.0, 10.0)
  tab.pointer_down()
  wait(500ms)
  tab.point_at(css("canvas"), 100.0, 200.0)
  tab.pointer_up()
  wait(500ms)
  expect yarn_sum(tab) == "26 in reef + 194 on ball = 220"
  tab.click("Left")
  wait(500ms)
  expect yarn_sum(tab) == "25 in reef + 195 on ball = 220"
  tab.press_in("Left", "enter")
  wait(500ms)
  expect yarn_sum(tab) == "24 in reef + 196 on ball = 220"
}

test "the pad lights up the moves that can be made" with test_tabs {
  tab = open_game()
  expect tab.count(css(".ready")) == 0
  hold(tab, "right", 2s)
  expect tab.name_of(css(".ready")) == "Tug, not safe"
}

test "the button for a tug that would sink the crab is red" with test_tabs {
  tab = played_by_keys(levels.casting_on(), [:right(8), :pace(1)])
  expect move_buttons(tab) == ["unlit: Hook", "unlit: Drop", "red: Tug, not safe"]
  expect tab.is_visible(css(".unsafe .cross")) and tab.count(css(".pad svg")) == 1
}

test "a tug into the sun has a red button, and Space still makes it" with test_tabs {
  tab = played_by_keys(levels.buying_time(), [:right(4), :pace(2), :right(20)])
  expect move_buttons(tab)[2] == "red: Tug, not safe"
  tab.press("space")
  wait(2s)
  expect tab.is_visible(role(:img, "The crab is on a rock")) and tab.is_visible("Bleached!")
}

test "a tug short of the sun has a gold button, and the crab plays on" with test_tabs {
  tab = played_by_keys(levels.buying_time(), [:right(4), :pace(1)])
  expect move_buttons(tab)[2] == "gold: Tug, safe"
  expect tab.is_visible(css(".ready .tick")) and tab.count(css(".pad svg")) == 1
  tab.press("space")
  wait(2500ms)
  expect yarn_sum(tab) == "28 in reef + 372 on ball = 400" and tab.count(css(".ending")) == 0
}

fn tap_keys(tab: BrowserTab, key: Str, times: Int = 1) {
  for _ in 0..times {
    tab.press(key)
    wait(250ms)
  }
}

test "a crab that comes back to a pin along a rock can't tug until it steps off" with test_tabs {
  tab = played_by_keys(levels.over_the_top(), [:right(6), :pace(3)])
  expect yarn_sum(tab) == "62 in reef + 378 on ball = 440"
  expect move_buttons(tab)[2] == "gold: Tug, safe"
  tap_keys(tab, "right")
  tap_keys(tab, "left")
  expect yarn_sum(tab) == "62 in reef + 378 on ball = 440"
  expect move_buttons(tab)[2] == "unlit: Tug"
    and tab.is_visible(role(:img, "The crab is on a rock"))
  tap_keys(tab, "left")
  expect yarn_sum(tab) == "63 in reef + 377 on ball = 440"
  expect move_buttons(tab)[2] == "gold: Tug, safe"
}

test "E is refused on the pin and halfway, and a step later it leans the fold" with test_tabs {
  set_time_limit(120s)
  tab = open_game()
  for _ in 0..2 {
    tap_keys(tab, "right", times: 8)
    tap_keys(tab, "e")
    expect pull_shown(tab) is none and spare_markers(tab) == 3
  }

  tap_keys(tab, "right")
  expect pull_shown(tab) == :right
  tap_keys(tab, "e")
  expect spare_markers(tab) == 2 and yarn_sum(tab) == "37 in reef + 183 on ball = 220"
  tap_keys(tab, "right")
  tap_keys(tab, "e")
  expect pull_shown(tab) is none and spare_markers(tab) == 2
  tap_keys(tab, "right", times: 6)
  expect tab.is_visible(role(:img, "The crab is on a ledge with 1 row, leaning 1 right"))
  expect yarn_sum(tab) == "44 in reef + 176 on ball = 220"
  tab.press("r")
  expect spare_markers(tab) == 3
}

test "E or the Mark button takes one beat from a crab that's walking" with test_tabs {
  tab = open_game()
  tab.key_down("right")
  wait(1s)
  expect pull_shown(tab) == :left
  each(tab.press("e"), tab.click("Mark, pulls left"), tab.press_in("Mark, pulls left", "enter"))
  wait(500ms)
  expect spare_markers(tab) == 2 and yarn_sum(tab) == "37 in reef + 183 on ball = 220"
}

test "a press that's refused isn't tried again, however long it's held" with test_tabs {
  key = each("e", "enter")
  tab = open_game()
  tab.focus("Mark")
  tab.key_down(key)
  hold(tab, "right", 1s)
  tab.key_repeat(key)
  wait(250ms)
  expect pull_shown(tab) == :left and spare_markers(tab) == 3
  expect yarn_sum(tab) == "32 in reef + 188 on ball = 220"
}

test "a refused marker doesn't count as the first move, so the bleach still waits" with test_tabs {
  tab = open_game()
  hold(tab, "e", 2s)
  expect lead(tab) == "Bleach 20 behind"
}
