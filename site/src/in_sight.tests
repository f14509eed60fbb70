// What the view keeps in sight, as it's read back from the page.
import test_tabs { BrowserTab, TestColor, css, wait }
import ./playing { played_by_keys, yarn_sum }
import ./rules/level { Leg }
import ./rules/levels
import ./rules/point { Way }

with test_tabs

const shell = (255, 90, 60)

// Its shell, limbs, ball, hook and outline.
const crab_colors = [shell, (240, 72, 47), (255, 79, 154), (232, 241, 255), (42, 15, 46)]

fn rgb_at(tab: BrowserTab, x: F64, y: F64) -> (Int, Int, Int) {
  color = tab.color_at(css("canvas"), x, y)
  (color.r, color.g, color.b)
}

// The crab is all in one piece. So if its shell is near one side of the window, and none of it is
// on that edge, then the whole of it shows.
fn expect_whole_crab(tab: BrowserTab, side: Way, width: Int = 1280, height: Int = 720) {
  tab.resize(width, height)
  wait(250ms)
  edge = if side == :left { 0.0 } else { F64(width - 1) }
  rows = List.filled_by(height / 10, i => F64(i) * 10.0)
  found = rows.first_where(
    y => 10.any_below(i => rgb_at(tab, edge - F64(side.step * i * 10), y) == shell)
  )
  y = found else panic("the crab's shell isn't in the window")
  expect not 140.any_below(i => crab_colors.has(rgb_at(tab, edge, y - 70.0 + F64(i))))
}

test "the view follows the crab to the far left of Zigzag, on a laptop and on a phone" {
  set_time_limit(120s)
  tab = played_by_keys(levels.all[11], [:right(17), :left(29)])
  expect yarn_sum(tab) == "55 in reef + 165 on ball = 220"
  expect_whole_crab(tab, :left)
  expect_whole_crab(tab, :left, width: 390, height: 800)
}

test "a gold tug past the left of Zigzag lands wholly in view" {
  set_time_limit(120s)
  tab = played_by_keys(levels.all[11], [:right(17), :left(15), :make(:tug)])
  expect yarn_sum(tab) == "24 in reef + 196 on ball = 220"
  expect_whole_crab(tab, :left)
}

test "the whole crab shows at the very start of Casting On's rock" {
  set_time_limit(120s)
  tab = played_by_keys(levels.all[0], [:right(8), :pace(4), :left(28)])
  expect yarn_sum(tab) == "142 in reef + 78 on ball = 220"
  expect_whole_crab(tab, :left)
}

test "the view follows the crab out along a fold that leans past the right of Binding Off" {
  set_time_limit(300s)
  legs: List<Leg> = [
    :right(2), :pace(5), :left(13), :make(:hook), :right(24), :right(12), :mark, :right(2),
    :left(1), :mark, :left(16), :right(20), :mark, :right(1), :pace(8), :left(38),
  ]
  tab = played_by_keys(levels.all[12], legs)
  expect yarn_sum(tab) == "687 in reef + 73 on ball = 760"
  expect_whole_crab(tab, :right)
}
