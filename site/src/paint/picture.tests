import test_tabs { BrowserTab, TestColor, css, role, wait }
import ../helpers/keys { hold, played_by_keys }
import ../helpers/pixels { enlarge, seen_at }
import ../helpers/tabs { choose_level, move_buttons, open_game, yarn_sum }
import ../helpers/tries { played }
import ../mosaic
import ../rules/levels
import ../rules/point { Point }
import ../scatter { heading }

with test_tabs

fn is_white(color: TestColor) -> Bool { min(color.r, min(color.g, color.b)) > 225 }
fn is_warm(color: TestColor) -> Bool { color.r > 220 and color.g < 200 }
fn is_marker(color: TestColor) -> Bool { (color.r, color.g, color.b) == (143, 240, 255) }
fn is_gray(color: TestColor) -> Bool { color.r == color.g == color.b and 100 < color.r < 200 }

test "the tiles turn white one by one, from the start of the strand" {
  tab = open_game()

  // The strand starts with a chain of tiles 16 wide, and the bleach takes one each second.
  expect is_warm(seen_at(tab, 72, 562))
  hold(tab, "right", 5s)
  wait(250ms)
  expect is_white(seen_at(tab, 8, 562)) and is_white(seen_at(tab, 72, 562))
  expect not is_white(seen_at(tab, 104, 562)) and is_warm(seen_at(tab, 136, 562))
}

test "the bleach is drawn following the loops, to halfway along the third row" {
  set_time_limit(120s)
  tab = open_game()
  choose_level(tab, "Jelly Tide")
  hold(tab, "right", 1500ms)
  hold(tab, "left", 1500ms)
  hold(tab, "right", 1750ms)

  // It takes 18 seconds to whiten a chain of 14, rows of 14 and 17, and 9 of the next 21.
  wait(13250ms)
  game = played(levels.jelly_tide(), [:right(2), :pace(3)])
  colors = mosaic.tiles(game.reef, game.crab.yarn)
    .map(tile => seen_at(tab, tile.center().x, tile.center().y))

  // This leaves out the ends of the rows, where they overlap.
  expect colors[18..24].all(is_white) and colors[33..40].all(is_white)
  expect colors[49..54].all(is_white) and not colors[55..62].any(is_white)
}

test "a ghost shows where the fold will be, and then the tiles fill it" {
  tab = open_game()
  water = seen_at(tab, 554, 520)
  hold(tab, "right", 1500ms)
  expect water.r + 15 < seen_at(tab, 554, 520).r < 120
  expect seen_at(tab, 554, 490).r < water.r + 5
  hold(tab, "right", 2s)
  expect is_warm(seen_at(tab, 554, 520))
  expect water.r + 15 < seen_at(tab, 554, 490).r < 120
}

test "a tug takes the fold's tiles off the reef" {
  tab = open_game()
  hold(tab, "right", 2s)
  hold(tab, "left", 1s)
  expect is_warm(seen_at(tab, 554, 520))
  hold(tab, "space", 2s)
  expect seen_at(tab, 554, 520).r < 120
}

test "a fling's dots are red while it would fall short, and gold once it would land" {
  tab = open_game()
  choose_level(tab, "Frogging")

  // From the pin at (480, 480), one row throws the crab 48 up and three rows 72 up.
  hold(tab, "right", 2s)
  expect any_seen(tab, 550, 426, color => color.r > 230 and color.g < 120)
  hold(tab, "left", 1500ms)
  hold(tab, "right", 2500ms)
  expect any_seen(tab, 650, 402, color => color.r > 230 and color.g > 200)
}

// Looks over a patch that's large enough to hold one of a path's dots.
fn any_seen(tab: BrowserTab, x: F64, y: F64, is_wanted: fn(TestColor) -> Bool) -> Bool {
  36.any_below(i => is_wanted(seen_at(tab, x + F64(i % 6) * 3.0, y + F64(i / 6) * 3.0)))
}

test "a roof's shade is drawn under it" {
  set_time_limit(120s)
  tab = open_game()
  choose_level(tab, "Parasol")
  wait(250ms)
  expect seen_at(tab, 575, 520).r > 180
  tab.click("Show me how")
  wait(14750ms)
  expect seen_at(tab, 575, 520).r < 100 and seen_at(tab, 575, 330).r > 140
}

test "a jellyfish is drawn where it stings" {
  tab = open_game()
  choose_level(tab, "Jelly Tide")
  wait(250ms)
  expect seen_at(tab, 570, 418).g > 220

  // A quarter of its five seconds takes it 150 down.
  hold(tab, "right", 1250ms)
  expect seen_at(tab, 570, 568).g > 220 and seen_at(tab, 570, 418).g < 100
}

test "a drop that the ball can't pay for has a gray path and a label, and its key does nothing" {
  set_time_limit(240s)
  tab = played_by_keys(levels.parasol(), [:right(4), :pace(10), :right(26)])
  enlarge(tab)

  // The drop is from (536, 379) to (544, 570).
  expect any_seen(tab, 530, 520, is_gray) and is_gray(seen_at(tab, 438, 449))
  expect move_buttons(tab)[1] == "unlit: Drop, needs 12 stitches"
  hold(tab, "down", 1s)
  expect tab.is_visible(role(:img, "The crab is on a ledge with 10 rows"))
  expect yarn_sum(tab) == "399 in reef + 1 on ball = 400"
}

test "a label is as large on a phone as on a laptop" {
  set_time_limit(240s)
  tab = played_by_keys(levels.casting_on(), [:right(8), :pace(6), :right(30)])
  tab.resize(390, 800)
  wait(2s)

  // The hook's gray price is 22 high when its words are 13. This column crosses it near its end.
  gray =
    List.filled_by(90, i => 330.0 + F64(i)).filter(y => is_gray(tab.color_at(css("canvas"), 14, y)))
  expect 21.0 <= gray[gray.size - 1] - gray[0] + 1.0 <= 22.0
}

test "a tug leaves a loose thread, from the end of the strand to where the crab took off" {
  set_time_limit(120s)
  tab = played_by_keys(levels.frogging(), [:right(4), :pace(4), :right(16), :make(:tug), :wait(12)])
  enlarge(tab)

  // It runs from the pin at (288, 480) to (381, 326), and the bleach has just passed it.
  expect 20.any_below(i => is_white(seen_at(tab, 330.0 + F64(i), 400)))
}

test "a marker is drawn on its stitch, and rises with it into the leaning fold" {
  tab = open_game()
  hold(tab, "right", 1500ms)
  tab.press("e")
  wait(250ms)
  hold(tab, "right", 250ms)

  // It's on the tenth of 16 stitches, which are crowded 14 apart from the pin at 448.
  expect is_marker(seen_at(tab, 581, 566)) and is_marker(seen_at(tab, 593, 560))
  hold(tab, "right", 2s)
  game = played(levels.casting_on(), [:right(18), :mark, :right(6)])
  stitch = mosaic.tiles(game.reef, game.crab.yarn)[37].center()
  expect is_marker(seen_at(tab, stitch.x, stitch.y + 6.0)) and not is_marker(seen_at(tab, 581, 566))
}

test "50 seconds into watching Binding Off, the cool water is clear of the toolbar" {
  set_time_limit(240s)
  tab = open_game()
  choose_level(tab, "Binding Off")

  // A small window is quicker to paint.
  tab.resize(320, 240)
  tab.press("v")
  wait(49750ms)
  tab.resize(1280, 710)
  wait(250ms)

  // The whirl's inmost ring is white, and its edge is 44 from its middle.
  ring = List.filled_by(10, i => Point(1190, 104) + heading(F64(i) / 10.0) * 9.0)
  expect ring.count(at => is_white(tab.color_at(css("canvas"), at.x, at.y))) >= 5
  for button in tab.bounding_boxes(css(".toolbar button")) {
    expect button.y + button.height < 104.0 - 44.0
  }
}
