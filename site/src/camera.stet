// Fits the sea into the window. A small window, or a tall level, shows the part round the crab.
import ./rules/game { cool_water_radius }
import ./rules/point { Point }

const sea_width = 1280.0
const sea_floor = 630.0
const usual_depth = 540.0

// Any smaller than this, and the stitches can't be told apart.
const least_scale = 0.6

// An opening may shrink the sea further, though never to nothing in a window with no room at all.
const least_opening_scale = 0.1

// No part of the crab is this far from its feet, whichever way up it is.
const crab_reach = 72.0

// What the view goes by. The `focus` lags behind the `crab`, and looks ahead of it. `opening` is 1
// while a level opens on its cool water, and then fades to 0.
pub data Aim { focus: Point, crab: Point, opening: F64 = 0.0 }

// A stretch of the sea, either across or down.
data Span { from: F64, to: F64 }

fn Span.around(middle: F64, reach: F64) -> Span {
  Span { from: middle - reach, to: middle + reach }
}

// The nearest place to `start` at which a view of this length can begin, and still have it all.
fn Span.kept_in(self, start: F64, length: F64) -> F64 { min(@from, max(start, @to - length)) }

// `corner` is the point in the sea that's at the top left of the window.
pub data Camera { corner: Point, scale: F64, window: Point }

pub fn Camera.new(window: Point, sea_top: F64, aim: Aim, cool_water: Point) -> Camera {
  // These leave room for the bars that style.css puts over the canvas.
  (above, below) = if window.x <= 720.0 {
    (110.0, 180.0)
  } else {
    (60.0, min(110.0, window.y / 5.0))
  }

  height = window.y - above - below
  scale = scale_for(Point(window.x, height), aim, cool_water)
  (across, down) = (window.x / scale, height / scale)
  spare = sea_width - across
  left = if spare <= 0.0 { spare / 2.0 } else { (aim.focus.x - across / 2.0).clamp(0.0, spare) }
  lowest = sea_floor - down
  top = if lowest <= sea_top {
    lowest + (sea_top - lowest) / 3.0
  } else {
    usual = aim.focus.y - down * 0.7
    hidden = usual - (cool_water.y - cool_water_radius)
    (usual - look_up(hidden, down * 0.18)).clamp(sea_top, lowest)
  }

  // A crab that crochets its way out of the top of the level stays below the bars.
  corner = Point(left, min(top, aim.focus.y - 60.0) - above / scale)
  Camera { corner, scale, window }.with_crab_at(aim.crab)
}

// A level opens on its cool water, from as far back as it takes to show the crab too.
fn scale_for(room: Point, aim: Aim, cool_water: Point) -> F64 {
  usual = max(least_scale, min(room.x / sea_width, room.y / usual_depth))
  (apart, ends) = (cool_water - aim.crab, crab_reach + cool_water_radius)
  for_both = min(room.x / (apart.x.abs() + ends), room.y / (apart.y.abs() + ends))
  usual * (for_both.clamp(least_opening_scale, usual) / usual).pow(aim.opening)
}

// Moves the view just far enough to have the whole crab in the window, unless it sinks through the
// floor. That's past the sides of the sea wherever the ground is.
fn Camera.with_crab_at(self, feet: Point) -> Camera {
  left = Span.around(feet.x, crab_reach).kept_in(@corner.x, @size().x)
  top = Span.around(min(feet.y, sea_floor), crab_reach).kept_in(@corner.y, @size().y)
  Camera { ..self, corner: Point(left, top) }
}

// How far to look up, when the cool water's top is `hidden` above the foot of the bars. If there
// isn't the `room` for that under the crab, the view eases back, so that it never jumps.
fn look_up(hidden: F64, room: F64) -> F64 { max(0.0, min(hidden, room - (hidden - room) / 2.0)) }

pub fn Camera.size(self) -> Point { @window / @scale }
pub fn Camera.on_screen(self, point: Point) -> Point { (point - @corner) * @scale }

// How much to enlarge writing by, so that it doesn't shrink with the sea.
pub fn Camera.label_zoom(self) -> F64 { max(1.0, 1.0 / @scale) }

// Moves a point sideways, if it has to, so that `margin` on each side of it is in the window.
pub fn Camera.slid_into_view(self, point: Point, margin: F64) -> Point {
  Point(max(@corner.x + margin, min(point.x, @corner.x + @size().x - margin)), point.y)
}
