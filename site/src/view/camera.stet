// Fits the sea into the window. A small window, or a tall level, shows the part round the crab.
import ../rules/game { cool_water_radius }
import ../rules/point { Point }
import ./aim { Aim }
import ./bars { Margins }

const sea_width = 1280.0
const sea_floor = 630.0
const usual_depth = 540.0

// Any smaller than this, and the stitches can't be told apart.
const least_scale = 0.6

// An opening may shrink the sea further, though never to nothing in a window with no room at all.
const least_opening_scale = 0.1

// No ground is this low, so the view lets a crab that's any lower sink out of sight.
const sinking_depth = 600.0

// No part of the crab is this far from its feet, whichever way up it is.
const crab_reach = 72.0

// With their mirror images, these go round all that paint/crab.stet draws, whichever way it faces.
const crab_corners = [Point(28, 1), Point(53, -26), Point(50, -43), Point(32, -65)]

// The whirl is drawn a little wider than the water that counts.
const whirl_radius = cool_water_radius + 2.0

// The gap that's left between the whirl and the bars, if there's room for it.
const whirl_gap = 10.0

// A stretch of the sea, either across or down.
pub data Span { from: F64, to: F64 }
pub Span is vector

fn Span.around(middle: F64, reach: F64) -> Span {
  Span { from: middle - reach, to: middle + reach }
}

// The nearest place to `start` at which a view of this length can begin, and still have it all.
fn Span.kept_in(self, start: F64, length: F64) -> F64 { min(@from, max(start, @to - length)) }

// The heights that a crab takes up, measured down from its feet.
pub fn crab_heights(tilt: F64) -> Span {
  downs = [Point(tilt.sin(), tilt.cos()), Point(-tilt.sin(), tilt.cos())]
  heights = downs.flat_map(down => crab_corners.map(corner => corner.dot(down))).sorted()
  Span { from: heights[0], to: heights[heights.size - 1] }
}

// Where those heights are for a crab with its feet here.
fn Span.at(self, feet: Point) -> Span { self + Span.around(min(feet.y, sinking_depth), 0) }

// The crab as it's drawn on this frame.
pub data Pose { feet: Point, tilt: F64 = 0.0, is_moving: Bool = false }

// `corner` is the point in the sea that's at the top left of the window.
pub data Camera { corner: Point, scale: F64, window: Point }

pub fn Camera.new(
  window: Point,
  bars: Margins,
  sea_top: F64,
  cool_water: Point,
  crab: Pose,
  aim: Aim,
) -> Camera {
  // The usual view leaves about enough room for the bars, so its scale doesn't go by their words.
  (above, below) = if window.x <= 720.0 {
    (110.0, min(180.0, window.y / 3.0))
  } else {
    (60.0, min(110.0, window.y / 5.0))
  }

  height = window.y - above - below
  usual_scale = max(least_scale, min(window.x / sea_width, height / usual_depth))
  scale = opened(usual_scale, window - Point(0, bars.above + bars.below), crab, aim, cool_water)
  (across, down) = (window.x / scale, height / scale)
  spare = sea_width - across
  left = if spare <= 0.0 { spare / 2.0 } else { (aim.focus.x - across / 2.0).clamp(0.0, spare) }
  lowest = sea_floor - down
  top = if lowest <= sea_top {
    lowest + (sea_top - lowest) / 3.0
  } else {
    (aim.focus.y - down * 0.7).clamp(sea_top, lowest)
  }

  // The view rises with a crab that crochets its way out of the top of the level.
  corner = Point(left, min(top, aim.focus.y - 60.0) - above / scale)
  Camera { corner, scale, window }.between(bars, crab, aim, cool_water).with_whole_crab(crab)
}

// A level opens on its cool water, from as far back as it takes to show the crab too.
fn opened(scale: F64, room: Point, crab: Pose, aim: Aim, cool_water: Point) -> F64 {
  (apart, ends) = (cool_water - crab.feet, crab_reach + whirl_radius)
  for_both = min(room.x / (apart.x.abs() + ends), room.y / (apart.y.abs() + ends))
  scale * (for_both.clamp(least_opening_scale, scale) / scale).pow(aim.opening)
}

// Moves the view up or down, to have the crab between the bars, and the cool water too if it fits.
fn Camera.between(self, bars: Margins, crab: Pose, aim: Aim, cool_water: Point) -> Camera {
  (above, down) = (bars.above / @scale, (@window.y - bars.above - bars.below) / @scale)
  body = aim.heights.at(aim.focus)
  usual = body.kept_in(@corner.y + above, down)
  best =
    body.kept_in(Span.around(cool_water.y, whirl_radius + whirl_gap).kept_in(usual, down), down)

  // The more of the water that's still hidden, the further the view goes back, so it never jumps.
  back = (Span.around(cool_water.y, whirl_radius).kept_in(best, down) - best).abs() * 0.9
  top = aim.heights.at(crab.feet).kept_in(best - (best - usual).clamp(-back, back), down)
  Camera { ..self, corner: Point(@corner.x, top - above) }
}

// Moves the view just far enough to have the whole crab in the window, even past the sea's sides.
fn Camera.with_whole_crab(self, crab: Pose) -> Camera {
  left = Span.around(crab.feet.x, crab_reach).kept_in(@corner.x, @size().x)
  top = crab_heights(crab.tilt).at(crab.feet).kept_in(@corner.y, @size().y)
  Camera { ..self, corner: Point(left, top) }
}

pub fn Camera.size(self) -> Point { @window / @scale }
pub fn Camera.on_screen(self, point: Point) -> Point { (point - @corner) * @scale }

// How much to enlarge writing by, so that it doesn't shrink with the sea.
pub fn Camera.label_zoom(self) -> F64 { max(1.0, 1.0 / @scale) }

// Moves a point sideways, if it has to, so that `margin` on each side of it is in the window.
pub fn Camera.slid_into_view(self, point: Point, margin: F64) -> Point {
  Point(max(@corner.x + margin, min(point.x, @corner.x + @size().x - margin)), point.y)
}
