// How the page fits a phone. What the canvas shows there is in the view's tests.
import test_tabs { css, wait }
import ./helpers/tabs { open_game, yarn_sum }

with test_tabs

test "it fits a phone, where an interrupted touch stops the crab" {
  tab = open_game(size: (360, 740), has_touch: true)
  for box in tab.bounding_boxes(css("button, .sum")) {
    expect box.x >= 0.0 and box.x + box.width <= 360.0
  }

  tab.finger_down("Right", 10.0, 10.0)
  wait(500ms)
  tab.cancel_touch()
  wait(500ms)
  tab.tap("Right")
  wait(500ms)
  expect yarn_sum(tab) == "27 in reef + 193 on ball = 220"
}

test "all six buttons fit side by side on a phone, each wide enough for a thumb" {
  width = each(320, 390)
  tab = open_game()
  tab.resize(width, 800)
  boxes = tab.bounding_boxes(css(".pad button"))
  var edge = 0.0
  for box in boxes {
    expect box.x >= edge and box.width >= 44.0 and box.y == boxes[0].y
    edge = box.x + box.width
  }

  expect boxes.size == 6 and edge <= F64(width)
}

test "whichever way a phone is held, a dialog opens with its heading and its focus in view" {
  (width, height) = each((844, 390), (320, 568))
  tab = open_game()
  tab.resize(width, height)
  tab.click(each("Levels", "Pause and help"))
  wait(500ms)
  for box in [css("dialog h2"), css("dialog :focus")].map(part => tab.bounding_box(part)) {
    expect box.y > 0.0 and box.y + box.height < F64(height)
  }
}
