// A ledge, and the fold that it buckles into. A fold depends on nothing but its ledge and its
// number of rows, so nothing here is simulated: the pattern swells until it has used up the row's
// length.
import math { pi, tau }
import ./curve { Curve }
import ./point { Point, Way }
import ./yarn { row_size }

pub const stitch_length = 16.0

const outline_segments = 120
const most_guesses = 20
const length_tolerance = 0.01

// The way that a ledge likes to buckle. Its outline has `lobes` ruffles, which stand out by
// `ruffle` times the swell.
pub table Pattern | lobes: F64 | ruffle: F64 {
  hump            | 5.0        | 0.17
  frill           | 5.0        | 0.84
  stairs          | 1.0        | 0.09
  curl            | 1.0        | 0.03
}

// Rock takes no rows. Stairs and curls lean the way that's given.
pub type Ground = rock | fabric(Pattern, Way)

// A level stretch of ground that starts at `left`, and is `span` stitches wide.
pub data Ledge { left: Point, span: u8, ground: Ground }

pub fn Ledge.width(self) -> F64 { F64(@span) * stitch_length }
pub fn Ledge.right(self) -> Point { @left + Point(@width(), 0.0) }

pub fn Ledge.end(self, way: Way) -> Point {
  if way == :left { @left } else { @right() }
}

// The top of the ledge when it has this many rows, with a segment for each stitch of the last.
pub fn Ledge.fold(self, rows: Int) -> Curve {
  stitches = row_size(@span, rows)
  length = F64(stitches) * stitch_length
  var fold = @outline(0).cut_evenly(stitches)

  // Each guess at the swell corrects the last by the secant method. The first is a tent's height.
  var last_swell = 0.0, swell = (length * length - @width() * @width()).sqrt() / 2.0
  for _ in 0..most_guesses {
    last_length = fold.length()
    if (last_length - length).abs() < length_tolerance { break }
    fold = @outline(swell).cut_evenly(stitches)
    growth = (fold.length() - last_length) / (swell - last_swell)
    last_swell = swell
    swell += (length - fold.length()) / growth
  }

  fold
}

fn Ledge.outline(self, swell: F64) -> Curve {
  :fabric(pattern, lean) = @ground else return Curve { points: [@left, @right()] }
  var points = ruffled(pattern, @width(), swell)
  if lean == :left {
    points = points.reversed().map(point => Point(-point.x, point.y))
  }

  middle = @left.toward(@right(), 0.5)
  Curve { points: [@left] + points.map(point => middle + point) + [@right()] }
}

// The points between the pins, measured from the middle of a ledge that leans right.
fn ruffled(pattern: Pattern, width: F64, swell: F64) -> List<Point> {
  points = List.filled_by(outline_segments + 1, i => body(pattern, width, swell, share_at(i)))
  smooth = Curve { points }.cut_evenly(outline_segments)

  // The first rows make a plain hump, and the ruffles only come in after that.
  depth = pattern.ruffle * swell * swell / (swell + 50.0) / 2.0
  List.filled_by(outline_segments - 1, i => {
    share = share_at(i + 1)
    up = smooth.up_at(share, 0.05)
    phase = tau * pattern.lobes * share

    // The sideways part makes each lobe wider at its tip than at its neck.
    lobe = up * (1.0 - phase.cos()) - up.upright() * 0.45 * (2.0 * phase).sin()
    smooth.at(share) + lobe * depth * min(1.0, 3.0 * (pi * share).sin())
  })
}

fn share_at(i: Int) -> F64 { F64(i) / F64(outline_segments) }

// A point on the pattern's outline before it's ruffled.
fn body(pattern: Pattern, width: F64, swell: F64, share: F64) -> Point {
  arch = (pi * share).sin()
  match pattern {
    :hump => fanned(width, share, 0.9, swell * arch * (0.55 + 0.45 * arch))
    :frill => fanned(width, share, 2.7, swell * arch * (1.7 - 0.7 * arch))
    :stairs => stepped(fanned(width, share, 0.0, swell * (pi * share * (0.5 + 0.5 * share)).sin()))
    :curl => bent(fanned(width, share, 0.16, swell * arch * (1.5 - 0.5 * arch)), width * 0.85)
  }
}

// A point that has grown out from the ledge, in a fan that opens by `spread` radians.
fn fanned(width: F64, share: F64, spread: F64, growth: F64) -> Point {
  angle = (share - 0.5) * spread
  Point((share - 0.5) * width + growth * angle.sin(), -growth * angle.cos())
}

// Shears a point to the right in treads and risers.
fn stepped(point: Point) -> Point {
  tread = (-point.y / 7.5).sin()
  Point(point.x - 0.8 * point.y - 6.0 * tread, point.y - 6.5 * tread)
}

// Bends a point to the right round a circle, and then carries it on nearly level.
fn bent(point: Point, radius: F64) -> Point {
  height = -point.y
  angle = min(height / radius, 1.45)
  out = Point(-angle.cos(), -angle.sin())
  ripple = 6.0 * (height / 12.0).sin() * min(1.0, height / 60.0)
  Point(radius, 0.0) + out * (radius - point.x - ripple) - out.upright() * (height - angle * radius)
}
