// The tight ball, as a player meets it on the page.
import test_tabs { BrowserTab, css, open_tab, role, wait }
import ./helpers/keys { hold, played_by_keys }
import ./helpers/tabs { choose_level, flip_tight_ball, open_game, open_page, yarn_sum }
import ./rules/levels

with test_tabs

fn shows_tight(tab: BrowserTab) -> Bool { tab.has_text(css(".gauge"), "Tight") }
fn is_switched_on(tab: BrowserTab) -> Bool { tab.is_checked(role(:switch, "Tight ball")) }

test "with the switch on, a level starts with the usual stitches laid and 30 fewer on the ball" {
  tab = open_page()
  tab.click("Levels")
  expect not is_switched_on(tab)
  expect tab.texts(css(".tight-ball small")) == [
    "From your next try, have 30 fewer stitches (23 in Place Marker, 25 in Zigzag), and finish to earn a knot.",
  ]
  tab.click("Tight ball")
  tab.click(css(".levels b", text: "Casting On"))
  expect shows_tight(tab) and yarn_sum(tab) == "20 in reef + 170 on ball = 190"
  hold(tab, "right", 3s)
  expect yarn_sum(tab) == "44 in reef + 146 on ball = 190"
}

test "a tight ball runs out a step after six rows, and the usual one doesn't" {
  set_time_limit(120s)
  (is_tight, sum) =
    each((true, "190 in reef + 0 on ball = 190"), (false, "191 in reef + 29 on ball = 220"))
  tab = played_by_keys(levels.casting_on(), [:right(8), :pace(6), :right(2)], is_tight: is_tight)
  expect yarn_sum(tab) == sum and shows_tight(tab) == is_tight
  expect tab.has_text(css("footer p"), "out of yarn") == is_tight
}

test "Space flips the switch in the middle of a try, though it's also the key that tugs" {
  tab = open_game()
  hold(tab, "right", 2s)
  tab.press("l")
  tab.press("shift+tab")
  expect tab.is_focused("Tight ball")
  for is_on in [true, false, true] {
    tab.press("space")
    expect is_switched_on(tab) == is_on
  }

  tab.press("escape")
  wait(1s)
  expect yarn_sum(tab) == "44 in reef + 176 on ball = 220" and not shows_tight(tab)
  tab.press("l")
  expect is_switched_on(tab)
}

test "the switch counts from the next try, however that's started" {
  set_time_limit(120s)
  was_tight = each(false, true)
  tab = open_game()
  if was_tight { flip_tight_ball(tab) }
  way = each("Restart", "Show me how", "Levels", "My turn", "Try again", "Show me")
  tab.click(if way == "My turn" { "Show me how" } else { "Restart" })
  if way is "Try again" | "Show me" { hold(tab, "left", 3s) }
  flip_tight_ball(tab)
  expect shows_tight(tab) == was_tight
  if way == "Levels" { choose_level(tab, "Casting On") } else { tab.click(way) }
  expect shows_tight(tab) != was_tight
  expect yarn_sum(tab)
    == if was_tight { "20 in reef + 200 on ball = 220" } else { "20 in reef + 170 on ball = 190" }
}

test "Play on the title screen goes by the switch, which is off again after a reload" {
  tab = open_tab("/")
  flip_tight_ball(tab)
  tab.click("Play")
  expect shows_tight(tab) and tab.stored_keys(:local).is_empty()
  tab.reload()
  tab.click("Play")
  expect not shows_tight(tab) and yarn_sum(tab) == "20 in reef + 200 on ball = 220"
  tab.click("Levels")
  expect not is_switched_on(tab)
}

test "on a phone, a tap flips the switch, and the list and the gauge fit" {
  tab = open_page(size: (390, 800), has_touch: true)
  longest = `{"finished":{"Casting On":{"beats":1234,"has_pearl":true,"has_knot":true}}}`
  tab.store(:local, "progress", longest)
  tab.tap("Levels")
  expect tab.is_visible("Best 102.8 s, pearl, knot")
  tab.tap(css(".tight-ball"))
  expect is_switched_on(tab) and tab.bounding_box(css(".tight-ball")).height >= 44.0
  expect not tab.overflows_horizontally(css("dialog"))
  expect_on_the_phone(tab, "dialog, .tight-ball *, .levels button")
  tab.tap(css(".levels b", text: "Binding Off"))
  expect shows_tight(tab) and not tab.overflows_horizontally(css(".gauge"))
  expect_on_the_phone(tab, ".gauge *")
}

fn expect_on_the_phone(tab: BrowserTab, selector: Str) {
  boxes = tab.bounding_boxes(css(selector))
  expect not boxes.is_empty() and boxes.all(box => box.x >= 0.0 and box.x + box.width <= 390.0)
}
