import test_tabs { TestColor, wait }
import ../helpers/keys { hold, played_by_keys }
import ../helpers/pixels { enlarge, is_warm, is_white, seen_at }
import ../helpers/tabs { choose_level, open_game }
import ../helpers/tries { played }
import ../mosaic
import ../rules/levels

with test_tabs

fn is_marker(color: TestColor) -> Bool { (color.r, color.g, color.b) == (143, 240, 255) }

test "the tiles turn white one by one, from the start of the strand" {
  tab = open_game()

  // The strand starts with a chain of tiles 16 wide, and the bleach takes one each second.
  expect is_warm(seen_at(tab, 72, 562))
  hold(tab, "right", 5s)
  wait(250ms)
  expect is_white(seen_at(tab, 8, 562)) and is_white(seen_at(tab, 72, 562))
  expect not is_white(seen_at(tab, 104, 562)) and is_warm(seen_at(tab, 136, 562))
}

test "the bleach is drawn following the loops, to halfway along the third row" {
  set_time_limit(120s)
  tab = open_game()
  choose_level(tab, "Jelly Tide")
  hold(tab, "right", 1500ms)
  hold(tab, "left", 1500ms)
  hold(tab, "right", 1750ms)

  // It takes 18 seconds to whiten a chain of 14, rows of 14 and 17, and 9 of the next 21.
  wait(13250ms)
  game = played(levels.jelly_tide(), [:right(2), :pace(3)])
  colors = mosaic.tiles(game.reef, game.crab.yarn)
    .map(tile => seen_at(tab, tile.center().x, tile.center().y))

  // This leaves out the ends of the rows, where they overlap.
  expect colors[18..24].all(is_white) and colors[33..40].all(is_white)
  expect colors[49..54].all(is_white) and not colors[55..62].any(is_white)
}

test "a tug takes the fold's tiles off the reef" {
  tab = open_game()
  hold(tab, "right", 2s)
  hold(tab, "left", 1s)
  expect is_warm(seen_at(tab, 554, 520))
  hold(tab, "space", 2s)
  expect seen_at(tab, 554, 520).r < 120
}

test "a roof's shade is drawn under it" {
  set_time_limit(120s)
  tab = open_game()
  choose_level(tab, "Parasol")
  wait(250ms)
  expect seen_at(tab, 575, 520).r > 180
  tab.click("Show me how")
  wait(14750ms)
  expect seen_at(tab, 575, 520).r < 100 and seen_at(tab, 575, 330).r > 140
}

test "a jellyfish is drawn where it stings" {
  tab = open_game()
  choose_level(tab, "Jelly Tide")
  wait(250ms)
  expect seen_at(tab, 570, 418).g > 220

  // A quarter of its five seconds takes it 150 down.
  hold(tab, "right", 1250ms)
  expect seen_at(tab, 570, 568).g > 220 and seen_at(tab, 570, 418).g < 100
}

test "a tug leaves a loose thread, from the end of the strand to where the crab took off" {
  set_time_limit(120s)
  tab = played_by_keys(levels.frogging(), [:right(4), :pace(4), :right(16), :make(:tug), :wait(12)])
  enlarge(tab)

  // It runs from the pin at (288, 480) to (381, 326), and the bleach has just passed it.
  expect 20.any_below(i => is_white(seen_at(tab, 330.0 + F64(i), 400)))
}

test "a marker is drawn on its stitch, and rises with it into the leaning fold" {
  tab = open_game()
  hold(tab, "right", 1500ms)
  tab.press("e")
  wait(250ms)
  hold(tab, "right", 250ms)

  // It's on the tenth of 16 stitches, which are crowded 14 apart from the pin at 448.
  expect is_marker(seen_at(tab, 581, 566)) and is_marker(seen_at(tab, 593, 560))
  hold(tab, "right", 2s)
  game = played(levels.casting_on(), [:right(18), :mark, :right(6)])
  stitch = mosaic.tiles(game.reef, game.crab.yarn)[37].center()
  expect is_marker(seen_at(tab, stitch.x, stitch.y + 6.0)) and not is_marker(seen_at(tab, 581, 566))
}
