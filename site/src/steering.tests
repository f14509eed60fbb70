// How the crab answers keys and fingers on the page. controls.tests has the same without a page.
import test_tabs { BrowserTab, role, wait }
import ./helpers/keys { hold }
import ./helpers/tabs { choose_level, open_game, yarn_sum }

with test_tabs

// This has a real screen's rate of frames, in a small window that's quicker to paint.
fn open_at_full_rate() -> BrowserTab {
  open_game(size: (320, 240), frame_rate: 60, has_touch: true)
}

fn sum_after(steps: Int) -> Text { "{20 + steps} in reef + {200 - steps} on ball = 220" }

test "a press of 150 ms or less takes one step, by key or by touch, wherever it falls between beats" {
  set_time_limit(240s)
  (time, is_touch) = (each(60ms, 100ms, 130ms, 150ms), each(false, true))
  tab = open_at_full_rate()

  // Each press comes three beats and 7 ms after the last, so twelve of them go round a whole beat.
  for presses in 1..=12 {
    if is_touch { tab.finger_down("Right", 10.0, 10.0) } else { tab.key_down("right") }
    wait(time)
    if is_touch { tab.finger_up() } else { tab.key_up("right") }
    wait(257ms - time)
    expect yarn_sum(tab) == sum_after(presses)
  }
}

test "three quick taps take three steps" {
  tab = open_at_full_rate()
  wait(each(0ms, 30ms, 60ms))
  for _ in 0..3 {
    hold(tab, "right", 130ms)
    wait(50ms)
  }

  wait(250ms)
  expect yarn_sum(tab) == sum_after(3)
}

test "a hold steps at once, again in a quarter of a second, and then on to the end of the row" {
  set_time_limit(120s)
  tab = open_at_full_rate()
  wait(each(0ms, 20ms, 40ms, 60ms))
  tab.key_down("right")
  wait(100ms)
  expect yarn_sum(tab) == sum_after(1)
  wait(160ms)
  expect [2, 3].map(sum_after).has(yarn_sum(tab))
  wait(740ms)
  expect [10, 11, 12].map(sum_after).has(yarn_sum(tab))
  wait(2s)
  expect yarn_sum(tab) == "44 in reef + 176 on ball = 220"
}

test "holding an arrow walks the crab, and each pass adds a row" {
  tab = open_game()
  expect tab.is_visible(role(:img, "The crab is on a rock"))
  tab.key_down("right")
  wait(3s)
  expect tab.is_visible(role(:img, "The crab is on a ledge with 1 row"))
}

test "the crab stops at the pin where it finishes a row, until the key is pressed again" {
  tab = open_game()
  choose_level(tab, "Over the Top")

  // It starts with 16 stitches, and it's 6 more to the pin and 10 across. Urchins lie just beyond.
  hold(tab, "right", 3s)
  expect yarn_sum(tab) == "32 in reef + 408 on ball = 440"
  hold(tab, "right", 1500ms)
  expect tab.is_visible("Stung!")
}
