// Fits the sea into the window. A small window, or a tall level, shows the part round the crab.
import ./rules/game { cool_water_radius }
import ./rules/point { Point }

const sea_width = 1280.0
const sea_floor = 630.0
const usual_depth = 540.0

// Any smaller than this, and the stitches can't be told apart.
const least_scale = 0.6

// `corner` is the point in the sea that's at the top left of the window.
pub data Camera { corner: Point, scale: F64, window: Point }

pub fn Camera.new(window: Point, sea_top: F64, focus: Point, cool_water: Point) -> Camera {
  // These leave room for the bars that style.css puts over the canvas.
  (above, below) = if window.x <= 720.0 {
    (110.0, 180.0)
  } else {
    (60.0, min(110.0, window.y / 5.0))
  }

  height = window.y - above - below
  scale = max(least_scale, min(window.x / sea_width, height / usual_depth))
  (across, down) = (window.x / scale, height / scale)
  spare = sea_width - across
  left = if spare <= 0.0 { spare / 2.0 } else { (focus.x - across / 2.0).clamp(0.0, spare) }
  lowest = sea_floor - down
  top = if lowest <= sea_top {
    lowest + (sea_top - lowest) / 3.0
  } else {
    usual = focus.y - down * 0.7
    hidden = usual - (cool_water.y - cool_water_radius)
    (usual - look_up(hidden, down * 0.18)).clamp(sea_top, lowest)
  }

  // A crab that crochets its way out of the top of the level stays in sight.
  Camera { corner: Point(left, min(top, focus.y - 60.0) - above / scale), scale, window }
}

// How far to look up, when the cool water's top is `hidden` above the foot of the bars. If there
// isn't the `room` for that under the crab, the view eases back, so that it never jumps.
fn look_up(hidden: F64, room: F64) -> F64 { max(0.0, min(hidden, room - (hidden - room) / 2.0)) }

pub fn Camera.size(self) -> Point { @window / @scale }
pub fn Camera.on_screen(self, point: Point) -> Point { (point - @corner) * @scale }

// How much to enlarge writing by, so that it doesn't shrink with the sea.
pub fn Camera.label_zoom(self) -> F64 { max(1.0, 1.0 / @scale) }

// Moves a point sideways, if it has to, so that `margin` on each side of it is in the window.
pub fn Camera.slid_into_view(self, point: Point, margin: F64) -> Point {
  Point(max(@corner.x + margin, min(point.x, @corner.x + @size().x - margin)), point.y)
}

test "a point near either side of the window slides in, and any other stays" {
  (x, slid) = each((-30.0, 70.0), (600.0, 600.0), (1250.0, 1210.0))
  camera = Camera(Point(1280, 710), 90, Point(600, 560), Point(920, 334))
  expect camera.slid_into_view(Point(x, 400), 70) == Point(slid, 400)
}

test "a laptop shows the whole width, wherever the crab is" {
  camera = Camera(Point(1280, 710), 90, Point(each(0.0, 1280.0), 560), Point(920, 334))
  expect camera.scale == 1.0 and camera.on_screen(Point(0, 90)) == Point(0, 60)
}

test "the crab is always in the window, clear of the bars" {
  window = each(Point(390, 800), Point(844, 390), Point(1920, 950))
  crab = Point(each(0.0, 600.0, 1280.0), each(-700.0, 200.0, 600.0))
  sea_top = each(90.0, -500.0)
  cool_water = Point(1190, sea_top + each(120.0, 280.0))
  seen = Camera(window, sea_top, crab, cool_water).on_screen(crab)
  expect 0.0 <= seen.x <= window.x + 0.01 and 60.0 < seen.y < window.y - 70.0
}

test "from Binding Off's third floor up, the cool water is below the bars, and the view never jumps" {
  water = Point(1190, -201)
  heights = List.filled_by(800, i => F64(i) - 200.0)
  tops =
    heights.map(y => Camera(Point(1280, 710), -321, Point(112, y), water).on_screen(water).y - 44.0)
  for i in 1..tops.size {
    expect heights[i] > 220.0 or tops[i] >= 60.0
    expect 0.0 <= tops[i - 1] - tops[i] < 2.0
  }
}
