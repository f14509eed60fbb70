// How the crab answers keys and fingers on the page. controls.tests has the same without a page.
import test_tabs { BrowserTab, css, role, wait }
import ./helpers/keys { hold, played_by_keys }
import ./helpers/tabs { choose_level, lead, move_buttons, open_game, yarn_sum }
import ./rules/levels

with test_tabs

// This has a real screen's rate of frames, in a small window that's quicker to paint.
fn open_at_full_rate() -> BrowserTab {
  open_game(size: (320, 240), frame_rate: 60, has_touch: true)
}

fn sum_after(steps: Int) -> Text { "{20 + steps} in reef + {200 - steps} on ball = 220" }

test "a press of 150 ms or less takes one step, by key or by touch, wherever it falls between beats" {
  set_time_limit(240s)
  (time, is_touch) = (each(60ms, 100ms, 130ms, 150ms), each(false, true))
  tab = open_at_full_rate()

  // Each press comes three beats and 7 ms after the last, so twelve of them go round a whole beat.
  for presses in 1..=12 {
    if is_touch { tab.finger_down("Right", 10.0, 10.0) } else { tab.key_down("right") }
    wait(time)
    if is_touch { tab.finger_up() } else { tab.key_up("right") }
    wait(257ms - time)
    expect yarn_sum(tab) == sum_after(presses)
  }
}

test "three quick taps take three steps" {
  tab = open_at_full_rate()
  wait(each(0ms, 30ms, 60ms))
  for _ in 0..3 {
    hold(tab, "right", 130ms)
    wait(50ms)
  }

  wait(250ms)
  expect yarn_sum(tab) == sum_after(3)
}

test "a hold steps at once, again in a quarter of a second, and then on to the end of the row" {
  set_time_limit(120s)
  tab = open_at_full_rate()
  wait(each(0ms, 20ms, 40ms, 60ms))
  tab.key_down("right")
  wait(100ms)
  expect yarn_sum(tab) == sum_after(1)
  wait(160ms)
  expect [2, 3].map(sum_after).has(yarn_sum(tab))
  wait(740ms)
  expect [10, 11, 12].map(sum_after).has(yarn_sum(tab))
  wait(2s)
  expect yarn_sum(tab) == "44 in reef + 176 on ball = 220"
}

test "holding an arrow walks the crab, and each pass adds a row" {
  tab = open_game()
  expect tab.is_visible(role(:img, "The crab is on a rock"))
  tab.key_down("right")
  wait(3s)
  expect tab.is_visible(role(:img, "The crab is on a ledge with 1 row"))
}

test "the crab stops at the pin where it finishes a row, until the key is pressed again" {
  tab = open_game()
  choose_level(tab, "Over the Top")

  // It starts with 16 stitches, and it's 6 more to the pin and 10 across. Urchins lie just beyond.
  hold(tab, "right", 3s)
  expect yarn_sum(tab) == "32 in reef + 408 on ball = 440"
  hold(tab, "right", 1500ms)
  expect tab.is_visible("Stung!")
}

// README.md gives this as the way through the first level.
test "four holds and a hook finish Casting On, by the letters or by the arrows" {
  set_time_limit(120s)
  (left, right, up) = each(("a", "d", "w"), ("left", "right", "up"))
  tab = open_game()
  expect yarn_sum(tab) == "20 in reef + 200 on ball = 220"
  for (key, sum) in [
    (right, "44 in reef + 176 on ball = 220"),
    (left, "63 in reef + 157 on ball = 220"),
    (right, "86 in reef + 134 on ball = 220"),
    (left, "114 in reef + 106 on ball = 220"),
  ] {
    hold(tab, key, 3s)
    expect yarn_sum(tab) == sum
  }

  tab.key_down(up)
  hold(tab, right, 5s)
  expect yarn_sum(tab) == "153 in reef + 67 on ball = 220"
  expect tab.is_visible("Cool water!") and tab.has_text(css(".ending"), "s, without the pearl.")
}

test "S drops the crab from the shelf back onto its rows" {
  set_time_limit(120s)
  tab = played_by_keys(levels.casting_on(), [:right(8), :pace(4), :right(16), :make(:hook)])
  expect yarn_sum(tab) == "132 in reef + 88 on ball = 220"
  expect move_buttons(tab) == ["unlit: Hook", "gold: Drop, safe", "unlit: Tug"]
  hold(tab, "s", 500ms)
  expect yarn_sum(tab) == "134 in reef + 86 on ball = 220"
  expect tab.is_visible(role(:img, "The crab is on a ledge with 4 rows"))
}

test "an arrow with Ctrl or Alt takes no step, and five presses within a beat take three" {
  tab = open_game()
  tab.press("ctrl+right")
  tab.press("alt+right")
  wait(1s)
  expect yarn_sum(tab) == sum_after(0) and lead(tab) == "Bleach 20 behind"
  for _ in 0..5 { tab.press("right") }
  wait(1s)
  expect yarn_sum(tab) == "23 in reef + 197 on ball = 220"
}

test "the crab stops when the window loses the focus, though its key is never let go" {
  tab = open_game()
  tab.key_down("right")
  wait(500ms)
  expect yarn_sum(tab) == sum_after(6)
  tab.hide()
  tab.show()
  wait(1s)
  expect yarn_sum(tab) == sum_after(6)
}
