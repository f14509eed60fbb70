// A ledge, and the fold that it buckles into. A fold depends on nothing but its ledge, its number
// of rows and its lean, so nothing here is simulated: the pattern swells until it has used up the
// row's length.
import math { pi, tau }
import ./curve { Curve }
import ./point { Point, Way }
import ./yarn { row_size }

pub const stitch_length = 16.0

const outline_segments = 120
const most_guesses = 20
const length_tolerance = 0.01

// The way that a ledge likes to buckle. Its outline has `lobes` ruffles, which stand out by
// `ruffle` times the swell. It grows at about `slant` radians from upright, and each notch of lean
// turns it by `notch` more.
pub table Pattern | lobes: F64 | ruffle: F64 | slant: F64 | notch: F64 {
  hump            | 5.0        | 0.17        | 0.0        | 0.2
  frill           | 5.0        | 0.84        | 0.0        | 0.25
  stairs          | 1.0        | 0.09        | 0.45       | 0.17
  curl            | 1.0        | 0.03        | 0.4        | 0.17
}

// Rock takes no rows. Stairs and curls grow the way that's given.
pub type Ground = rock | fabric(Pattern, Way)

// A level stretch of ground that starts at `left`, and is `span` stitches wide.
pub data Ledge { left: Point, span: u8, ground: Ground }

pub fn Ledge.width(self) -> F64 { F64(@span) * stitch_length }
pub fn Ledge.right(self) -> Point { @left + Point(@width(), 0.0) }

pub fn Ledge.end(self, way: Way) -> Point {
  if way == :left { @left } else { @right() }
}

// The top of the ledge when it has this many rows, with a segment for each stitch of the last. Its
// lean is in notches to the right.
pub fn Ledge.fold(self, rows: Int, lean: Int = 0) -> Curve { @folds(rows, [lean])[0] }

// The fold for each of these leans. They share one outline, which is the slow part to work out.
pub fn Ledge.folds(self, rows: Int, leans: [Int]) -> List<Curve> {
  stitches = row_size(@span, rows)
  length = F64(stitches) * stitch_length
  tent_height = (length * length - @width() * @width()).sqrt() / 2.0
  plain = fitted(stitches, 0, tent_height, swell => @outline(swell))
  leans.map(lean => {
    fitted(stitches, 1, 1.1, stretch => @leaning(plain, lean, stretch)).cut_evenly(stitches)
  })
}

// The outline of whichever size uses up the stitches. From two guesses at that size, each corrects
// the last by the secant method.
fn fitted(stitches: Int, first: F64, second: F64, outline_of: fn(F64) -> Curve) -> Curve {
  wanted = F64(stitches) * stitch_length
  var outline = outline_of(first), last_size = first, size = second
  var length = outline.cut_evenly(stitches).length()
  for _ in 0..most_guesses {
    if (length - wanted).abs() < length_tolerance { break }
    last_length = length
    outline = outline_of(size)
    length = outline.cut_evenly(stitches).length()
    growth = (length - last_length) / (size - last_size)
    last_size = size
    size += (wanted - length) / growth
  }

  outline
}

// Hinges an outline over on the line between its pins, and stretches it the way that it then
// points. That keeps straight lines straight, so it can't make the outline cross itself.
fn Ledge.leaning(self, outline: Curve, lean: Int, stretch: F64) -> Curve {
  :fabric(pattern, way) = @ground else return outline
  if lean == 0 { return outline }
  from = pattern.slant * F64(way.step)
  to = from + pattern.notch * F64(lean)
  shift = (Point(to.sin(), -to.cos()) * stretch - Point(from.sin(), -from.cos())) / from.cos()
  Curve { points: outline.points.map(point => point + shift * (@left.y - point.y)) }
}

fn Ledge.outline(self, swell: F64) -> Curve {
  :fabric(pattern, way) = @ground else return Curve { points: [@left, @right()] }
  var points = ruffled(pattern, @width(), swell)
  if way == :left {
    points = points.reversed().map(point => Point(-point.x, point.y))
  }

  middle = @left.toward(@right(), 0.5)
  Curve { points: [@left] + points.map(point => middle + point) + [@right()] }
}

// The points between the pins, measured from the middle of a ledge that grows to the right.
fn ruffled(pattern: Pattern, width: F64, swell: F64) -> List<Point> {
  points = List.filled_by(outline_segments + 1, i => body(pattern, width, swell, share_at(i)))
  smooth = Curve { points }.cut_evenly(outline_segments)

  // The first rows make a plain hump, and the ruffles only come in after that.
  depth = pattern.ruffle * swell * swell / (swell + 50.0) / 2.0
  List.filled_by(outline_segments - 1, i => {
    share = share_at(i + 1)
    up = smooth.up_at(share, 0.05)
    phase = tau * pattern.lobes * share

    // The sideways part makes each lobe wider at its tip than at its neck.
    lobe = up * (1.0 - phase.cos()) - up.upright() * 0.45 * (2.0 * phase).sin()
    smooth.at(share) + lobe * depth * min(1.0, 3.0 * (pi * share).sin())
  })
}

fn share_at(i: Int) -> F64 { F64(i) / F64(outline_segments) }

// A point on the pattern's outline before it's ruffled.
fn body(pattern: Pattern, width: F64, swell: F64, share: F64) -> Point {
  arch = (pi * share).sin()
  match pattern {
    :hump => fanned(width, share, 0.9, swell * arch * (0.55 + 0.45 * arch))
    :frill => fanned(width, share, 2.7, swell * arch * (1.7 - 0.7 * arch))
    :stairs => stepped(fanned(width, share, 0.0, swell * (pi * share * (0.5 + 0.5 * share)).sin()))
    :curl => bent(fanned(width, share, 0.16, swell * arch * (1.5 - 0.5 * arch)), width * 0.85)
  }
}

// A point that has grown out from the ledge, in a fan that opens by `spread` radians.
fn fanned(width: F64, share: F64, spread: F64, growth: F64) -> Point {
  angle = (share - 0.5) * spread
  Point((share - 0.5) * width + growth * angle.sin(), -growth * angle.cos())
}

// Shears a point to the right in treads and risers.
fn stepped(point: Point) -> Point {
  tread = (-point.y / 7.5).sin()
  Point(point.x - 0.8 * point.y - 6.0 * tread, point.y - 6.5 * tread)
}

// Bends a point to the right round a circle, and then carries it on nearly level.
fn bent(point: Point, radius: F64) -> Point {
  height = -point.y
  angle = min(height / radius, 1.45)
  out = Point(-angle.cos(), -angle.sin())
  ripple = 6.0 * (height / 12.0).sin() * min(1.0, height / 60.0)
  Point(radius, 0.0) + out * (radius - point.x - ripple) - out.upright() * (height - angle * radius)
}
