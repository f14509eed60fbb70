import test_tabs { BrowserTab, css, role, wait }
import ./playing { played_by_keys, yarn_sum }
import ./rules/levels

fn advice_in(tab: BrowserTab) -> Text { tab.texts(css("footer p")).join("") }

test "a crab that's left with nothing to do gets a card, and saves nothing" with test_tabs {
  set_time_limit(240s)
  tab = played_by_keys(levels.all[2], [:right(6), :pace(10), :right(57), :make(:drop)])
  expect tab.is_visible(role(:img, "The crab is on a rock"))
  expect yarn_sum(tab) == "440 in reef + 0 on ball = 440"
  wait(1s)
  expect tab.texts(css(".ending h2")) == ["Out of yarn"]
  expect tab.texts(css(".ending button")) == ["Try again", "Show me"]
  expect tab.stored_keys(:local).is_empty()
}

test "with an empty ball on a rock, the advice is to walk back, and not to tug" with test_tabs {
  set_time_limit(120s)
  tab = played_by_keys(levels.all[4], [:right(1), :pace(6), :left(12), :wait(12)])
  expect yarn_sum(tab) == "150 in reef + 0 on ball = 150"
  expect advice_in(tab) == "You're out of yarn. Walk back to unpick some, or restart."
  tab.press("right")
  wait(250ms)
  expect yarn_sum(tab) == "149 in reef + 1 on ball = 150"
}

test "with an empty ball on the latest rows, the advice is to walk back or tug" with test_tabs {
  set_time_limit(120s)
  tab = played_by_keys(levels.all[4], [:right(1), :pace(6), :right(12)])
  expect yarn_sum(tab) == "150 in reef + 0 on ball = 150"
  expect advice_in(tab)
    == "You're out of yarn. Walk back to unpick some, tug to rip out your rows, or restart."
}
