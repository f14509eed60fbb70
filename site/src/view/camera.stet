// Fits the sea into the window. These are the view's rules, and where they clash, the earlier wins.
//
// 1. The whole crab is in the window, even past the sea's sides.
// 2. The crab is between the bars.
// 3. So is the cool water, if both fit.
// 4. The view shows the whole level, or else the part that's round the aim's focus.
import ../rules/game { cool_water_radius }
import ../rules/point { Point }
import ./aim { Aim }
import ./bars { Margins, allowance_for }
import ./outline { Pose, Span, crab_heights, crab_reach }

const sea_width = 1280.0
const sea_floor = 630.0
const usual_depth = 540.0

// Any smaller than this, and the stitches can't be told apart.
const least_scale = 0.6

// An opening may shrink the sea further, though never to nothing in a window with no room at all.
const least_opening_scale = 0.1

// In a level that's too tall to show, this share of the view is above the focus.
const share_above_focus = 0.7

// The view rises to keep this much above a crab that crochets its way out of the top of the level.
const headroom = 60.0

// No ground is this low, so the view lets a crab that's any lower sink out of sight.
const sinking_depth = 600.0

// The whirl is drawn a little wider than the water that counts.
const whirl_radius = cool_water_radius + 2.0

// The gap that's left between the whirl and the bars, if there's room for it.
const whirl_gap = 10.0

// How far the view turns back from cool water that doesn't fit, for each unit of it that's hidden.
// Under 1, this keeps the view from moving twice as fast as the crab.
const turning_back = 0.9

// `corner` is the point in the sea that's at the top left of the window.
pub data Camera { corner: Point, scale: F64, window: Point }

// The scale is settled first. Then the rules slide the view, from the last of them to the first, so
// that each overrides those that have gone before it.
pub fn Camera.new(
  window: Point,
  bars: Margins,
  sea_top: F64,
  cool_water: Point,
  crab: Pose,
  aim: Aim,
) -> Camera {
  scale = scale_for(window, bars, cool_water - crab.feet, aim.opening)
  behind_gauge = bars.above / scale

  // 4. The level, or the part round the focus.
  usual = Point(usual_left(window, scale, aim.focus), usual_top(window, scale, aim.focus, sea_top))
  var between_bars = Sight {
    start: usual.y + behind_gauge,
    length: (window.y - bars.above - bars.below) / scale,
  }

  // 3. The cool water between the bars.
  between_bars = between_bars.toward_water(cool_water, crab_to_show(aim.focus, aim.heights))

  // 2. The crab between the bars.
  between_bars = between_bars.showing(crab_to_show(crab.feet, aim.heights))

  // 1. The whole crab in the window.
  across = Sight { start: usual.x, length: window.x / scale }
  down = Sight { start: between_bars.start - behind_gauge, length: window.y / scale }
  left = across.showing(Span.around(crab.feet.x, crab_reach)).start
  top = down.showing(crab_to_show(crab.feet, crab_heights(crab.tilt))).start
  Camera { corner: Point(left, top), scale, window }
}

// The usual scale fits a level of the usual size into the window. A level opens from as far back as
// it takes to show both the crab and the cool water, and zooms in as its opening fades.
fn scale_for(window: Point, bars: Margins, to_water: Point, opening: F64) -> F64 {
  usual = max(least_scale, min(window.x / sea_width, usual_height(window) / usual_depth))
  (room, ends) = (window - Point(0, bars.above + bars.below), crab_reach + whirl_radius)
  for_both = min(room.x / (to_water.x.abs() + ends), room.y / (to_water.y.abs() + ends))
  usual * (for_both.clamp(least_opening_scale, usual) / usual).pow(opening)
}

// How many pixels of the window's height the usual view has.
fn usual_height(window: Point) -> F64 {
  allowance = allowance_for(window)
  window.y - allowance.above - allowance.below
}

// The sea is centered if it fits across. Otherwise the focus is, as far as the sea's sides allow.
fn usual_left(window: Point, scale: F64, focus: Point) -> F64 {
  across = window.x / scale
  unseen = sea_width - across
  if unseen <= 0.0 { unseen / 2.0 } else { (focus.x - across / 2.0).clamp(0.0, unseen) }
}

// A level that fits has a third of the spare height below its floor. In any other, the view goes by
// the focus, as far as the level's top and floor allow.
fn usual_top(window: Point, scale: F64, focus: Point, sea_top: F64) -> F64 {
  down = usual_height(window) / scale
  lowest = sea_floor - down
  top = if lowest <= sea_top {
    lowest + (sea_top - lowest) / 3.0
  } else {
    (focus.y - down * share_above_focus).clamp(sea_top, lowest)
  }

  min(top, focus.y - headroom) - allowance_for(window).above / scale
}

// The heights to show for a crab with its feet here. They don't follow one that's sinking.
fn crab_to_show(feet: Point, heights: Span) -> Span {
  heights + Span.around(min(feet.y, sinking_depth), 0)
}

// The stretch of the sea that's on show, either across or down.
data Sight { start: F64, length: F64 }

// Slides just far enough to show all of a span. Of one that's too long, it shows the start.
fn Sight.showing(self, span: Span) -> Sight {
  Sight { ..self, start: min(span.from, max(@start, span.to - @length)) }
}

// Shows the crab, and the cool water too if it fits. If it doesn't, then the more of it that's
// hidden, the further this turns back to the sight of the crab alone, so the view never jumps.
fn Sight.toward_water(self, cool_water: Point, crab: Span) -> Sight {
  whirl = Span.around(cool_water.y, whirl_radius)
  whirl_and_gap = Span.around(cool_water.y, whirl_radius + whirl_gap)
  crab_alone = @showing(crab)
  nearest_water = crab_alone.showing(whirl_and_gap).showing(crab)
  hidden = (nearest_water.showing(whirl).start - nearest_water.start).abs()
  furthest_back = hidden * turning_back
  back = (nearest_water.start - crab_alone.start).clamp(-furthest_back, furthest_back)
  Sight { ..self, start: nearest_water.start - back }
}

pub fn Camera.size(self) -> Point { @window / @scale }
pub fn Camera.on_screen(self, point: Point) -> Point { (point - @corner) * @scale }

// How much to enlarge writing by, so that it doesn't shrink with the sea.
pub fn Camera.label_zoom(self) -> F64 { max(1.0, 1.0 / @scale) }

// Moves a point sideways, if it has to, so that `margin` on each side of it is in the window.
pub fn Camera.slid_into_view(self, point: Point, margin: F64) -> Point {
  Point(max(@corner.x + margin, min(point.x, @corner.x + @size().x - margin)), point.y)
}
