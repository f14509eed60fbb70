import test_tabs { css }
import ./helpers/keys { hold }
import ./helpers/tabs { lead, open_game, yarn_sum }

with test_tabs

test "the gauge shows the yarn in the reef, the yarn on the ball, and the bleach" {
  tab = open_game()
  expect yarn_sum(tab) == "20 in reef + 200 on ball = 220" and lead(tab) == "Bleach 20 behind"

  // It's 8 steps to the pin and 16 across, and then the crab stands at the edge for a second.
  hold(tab, "right", 3s)
  expect yarn_sum(tab) == "44 in reef + 176 on ball = 220" and lead(tab) == "Bleach 41 behind"
  whole = tab.bounding_box(css(".bar")).width
  parts = tab.bounding_boxes(css(".bar div")).map(part => (part.width / whole * 220.0).round())
  expect parts == [3.0, 41.0, 176.0]
}
