// What the view keeps in sight, as it's read back from the page.
import test_tabs { BrowserTab, css, wait }
import ../helpers/keys { hold, make_four_rows, played_by_keys }
import ../helpers/pixels { is_gray, is_white, view_at_rest }
import ../helpers/tabs { choose_level, open_game, yarn_sum }
import ../helpers/tries { played }
import ../rules/game { Game }
import ../rules/level { Leg }
import ../rules/levels
import ../rules/point { Point, Way }
import ../scatter { heading }
import ./camera { Camera }

with test_tabs

const shell = (255, 90, 60)

// Its shell, limbs, ball, hook and outline.
const crab_colors = [shell, (240, 72, 47), (255, 79, 154), (232, 241, 255), (42, 15, 46)]

fn rgb_at(tab: BrowserTab, x: F64, y: F64) -> (Int, Int, Int) {
  color = tab.color_at(css("canvas"), x, y)
  (color.r, color.g, color.b)
}

// The crab is all in one piece. So if its shell is near one side of the window, and none of it is
// on that edge, then the whole of it shows.
fn expect_whole_crab(tab: BrowserTab, side: Way, width: Int = 1280, height: Int = 720) {
  tab.resize(width, height)
  wait(250ms)
  edge = if side == :left { 0.0 } else { F64(width - 1) }
  rows = List.filled_by(height / 10, i => F64(i) * 10.0)
  found = rows.first_where(
    y => 10.any_below(i => rgb_at(tab, edge - F64(side.step * i * 10), y) == shell)
  )
  y = found else panic("the crab's shell isn't in the window")
  expect not 140.any_below(i => crab_colors.has(rgb_at(tab, edge, y - 70.0 + F64(i))))
}

test "the view follows the crab to the far left of Zigzag, on a laptop and on a phone" {
  set_time_limit(120s)
  tab = played_by_keys(levels.zigzag(), [:right(17), :left(29)])
  expect yarn_sum(tab) == "55 in reef + 165 on ball = 220"
  expect_whole_crab(tab, :left)
  expect_whole_crab(tab, :left, width: 390, height: 800)
}

test "a gold tug past the left of Zigzag lands wholly in view" {
  set_time_limit(120s)
  tab = played_by_keys(levels.zigzag(), [:right(17), :left(15), :make(:tug)])
  expect yarn_sum(tab) == "24 in reef + 196 on ball = 220"
  expect_whole_crab(tab, :left)
}

test "the whole crab shows at the very start of Casting On's rock" {
  set_time_limit(120s)
  tab = played_by_keys(levels.casting_on(), [:right(8), :pace(4), :left(28)])
  expect yarn_sum(tab) == "142 in reef + 78 on ball = 220"
  expect_whole_crab(tab, :left)
}

test "the view follows the crab out along a fold that leans past the right of Binding Off" {
  set_time_limit(300s)
  legs: List<Leg> = [
    :right(2), :pace(5), :left(13), :make(:hook), :right(24), :right(12), :mark, :right(2),
    :left(1), :mark, :left(16), :right(20), :mark, :right(1), :pace(8), :left(38),
  ]
  tab = played_by_keys(levels.binding_off(), legs)
  expect yarn_sum(tab) == "687 in reef + 73 on ball = 760"
  expect_whole_crab(tab, :right)
}

// How far down the window a ledge is. That's read from the yellow head of its pin, 3 below it.
fn height_seen(tab: BrowserTab, camera: Camera, pin: Point) -> F64? {
  column = List.filled_by(camera.window.y.to_int_clamped(0, 999), y => F64(y))
  head = column.filter(y => rgb_at(tab, camera.on_screen(pin).x + 2.0, y) == (255, 210, 63))
  ((try head.first()) + (try head.last()) + 1.0) / 2.0 - 3.0 * camera.scale
}

// Whether these heights in the sea are clear of the bars.
fn is_between_bars(tab: BrowserTab, camera: Camera, pin: Point, top: F64, bottom: F64) -> Bool {
  level = height_seen(tab, camera, pin) else return false
  (high, low) = (level + (top - pin.y) * camera.scale, level + (bottom - pin.y) * camera.scale)

  // That reading is good to a pixel.
  tab.bounding_boxes(css(".gauge, .toolbar")).all(box => box.y + box.height < high + 1.0)
    and tab.bounding_boxes(css("footer p, .pad")).all(box => box.y > low - 1.0)
}

test "on a phone held sideways, Casting On shows the crab and its goal between the bars" {
  set_time_limit(240s)
  (width, height) = each((667, 375), (844, 390))
  tab = open_game(has_touch: each(true, false))
  make_four_rows(tab)
  expect yarn_sum(tab) == "114 in reef + 106 on ball = 220"
  game = played(levels.casting_on(), [:right(8), :pace(4)])
  camera = view_at_rest(tab, game, width, height)

  // The ghost, the pearl and the shelf are between the cool water's top and the crab's feet.
  expect is_between_bars(tab, camera, Point(672, 560), 289, 561)
  expect camera.on_screen(Point(400, 0)).x > 0.0 and camera.on_screen(Point(966, 0)).x < F64(width)
}

test "at the start of Zigzag, a phone held sideways has no room for both, and the crab comes first" {
  set_time_limit(120s)
  tab = open_game(has_touch: each(true, false))
  choose_level(tab, "Zigzag")
  wait(1s)
  camera = view_at_rest(tab, Game(levels.zigzag()), 844, 390)
  expect is_between_bars(tab, camera, Point(320, 590), 525, 591)
}

test "the view stays where it is when the advice gives way to the card" {
  set_time_limit(120s)
  tab = open_game()
  camera = view_at_rest(tab, Game(levels.casting_on()), 667, 375)
  before = height_seen(tab, camera, Point(672, 560))
  hold(tab, "right", 250ms)
  wait(25s)
  expect tab.is_visible("Bleached!")
  expect before is not none and height_seen(tab, camera, Point(672, 560)) == before
}

test "50 seconds into watching Binding Off, the cool water is clear of the toolbar" {
  set_time_limit(240s)
  tab = open_game()
  choose_level(tab, "Binding Off")

  // A small window is quicker to paint.
  tab.resize(320, 240)
  tab.press("v")
  wait(49750ms)
  tab.resize(1280, 710)
  wait(250ms)

  // The whirl's inmost ring is white, and its edge is 44 from its middle.
  ring = List.filled_by(10, i => Point(1190, 104) + heading(F64(i) / 10.0) * 9.0)
  expect ring.count(at => is_white(tab.color_at(css("canvas"), at.x, at.y))) >= 5
  for button in tab.bounding_boxes(css(".toolbar button")) {
    expect button.y + button.height < 104.0 - 44.0
  }
}

test "a label is as large on a phone as on a laptop" {
  set_time_limit(240s)
  tab = played_by_keys(levels.casting_on(), [:right(8), :pace(6), :right(30)])
  tab.resize(390, 800)
  wait(2s)

  // The hook's gray price is 22 high when its words are 13. This column crosses it near its end.
  gray =
    List.filled_by(90, i => 330.0 + F64(i)).filter(y => is_gray(tab.color_at(css("canvas"), 14, y)))
  expect 21.0 <= gray[gray.size - 1] - gray[0] + 1.0 <= 22.0
}
