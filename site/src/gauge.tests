import test_tabs { css, wait }
import ./helpers/keys { hold }
import ./helpers/tabs { lead, open_game, yarn_sum }

with test_tabs

test "the gauge shows the yarn in the reef, the yarn on the ball, and the bleach" {
  tab = open_game()
  expect yarn_sum(tab) == "20 in reef + 200 on ball = 220" and lead(tab) == "Bleach 20 behind"

  // It's 8 steps to the pin and 16 across, and then the crab stands at the edge for a second.
  hold(tab, "right", 3s)
  expect yarn_sum(tab) == "44 in reef + 176 on ball = 220" and lead(tab) == "Bleach 41 behind"
  whole = tab.bounding_box(css(".bar")).width
  parts = tab.bounding_boxes(css(".bar div")).map(part => (part.width / whole * 220.0).round())
  expect parts == [3.0, 41.0, 176.0]
}

test "the bleach's distance stands out from four seconds behind, until it ends the try" {
  set_time_limit(120s)
  tab = open_game()
  tab.press("right")
  wait(500ms)
  for behind in reverse 0..=21 {
    expect lead(tab) == "Bleach {behind} behind"
    expect tab.is_visible(css(".lead.close")) == (behind <= 4)
    wait(1s)
  }

  expect tab.texts(css(".ending :is(h2, p)"))
    == ["Bleached!", "It has to follow every stitch, so each row that you make buys time."]
  expect tab.texts(css(".ending button")) == ["Try again", "Show me"]
}
