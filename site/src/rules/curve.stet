// A line of straight segments, such as the top of a ledge.
import ./point { Point }

pub data Curve { points: List<Point> } where points.size >= 2

pub fn Curve.segments(self) -> Int { @points.size - 1 }

pub fn Curve.length(self) -> F64 {
  var length = 0.0
  for i in 0..@segments() { length += @points[i].distance_to(@points[i + 1]) }
  length
}

// The point that is this share of the way through the segments.
pub fn Curve.at(self, share: F64) -> Point {
  position = share.clamp(0.0, 1.0) * F64(@segments())
  i = position.floor().to_int_clamped(0, @segments() - 1)
  @points[i].toward(@points[i + 1], position - F64(i))
}

// The direction that someone standing there would call up, smoothed over `spread` on either side.
pub fn Curve.up_at(self, share: F64, spread: F64) -> Point {
  (@at(share + spread) - @at(share - spread)).unit().upright()
}

// The same line and the same two ends, cut at equal distances along it.
pub fn Curve.cut_evenly(self, segments: Int) -> Curve {
  spacing = @length() / F64(segments)
  var points: List<Point> = [@points[0]], walked = 0.0
  for i in 0..@segments() {
    length = @points[i].distance_to(@points[i + 1])
    while points.size < segments and walked + length > F64(points.size) * spacing {
      points.push(@points[i].toward(@points[i + 1], (F64(points.size) * spacing - walked) / length))
    }

    walked += length
  }

  points.push(@points[@segments()])
  Curve { points }
}

pub fn Curve.nearest_to(self, target: Point) -> Point {
  var nearest = @points[0]
  for i in 0..@segments() {
    along = @points[i + 1] - @points[i]
    share = ((target - @points[i]).dot(along) / along.dot(along)).clamp(0.0, 1.0)
    candidate = @points[i] + along * share
    if candidate.distance_to(target) < nearest.distance_to(target) { nearest = candidate }
  }

  nearest
}

// The corners that are passed on the way from the one nearest a point to the one nearest another.
pub fn Curve.corners_between(self, from: Point, to: Point) -> List<Point> {
  (first, last) = (@nearest_corner(from), @nearest_corner(to))
  if first == last { return [] }
  if first < last { @points[first + 1..last] } else { @points[last + 1..first].reversed() }
}

fn Curve.nearest_corner(self, target: Point) -> Int {
  var nearest = 0
  for i, corner in @points {
    if corner.distance_to(target) < @points[nearest].distance_to(target) { nearest = i }
  }

  nearest
}

// Whether a point is inside the curve, once its two ends are joined.
pub fn Curve.encloses(self, point: Point) -> Bool {
  var is_inside = false, from = @points[@segments()]
  for to in @points {
    if (from.y < point.y) != (to.y < point.y) {
      crossing = from.toward(to, (point.y - from.y) / (to.y - from.y))
      if point.x < crossing.x { is_inside = not is_inside }
    }

    from = to
  }

  is_inside
}

// Where a straight move comes down on the curve. A move that passes through from below misses.
pub fn Curve.landing(self, from: Point, to: Point) -> Point? {
  var hits = List<Point>()
  for i in 0..@segments() {
    (start, along) = (@points[i], @points[i + 1] - @points[i])
    (before, after) = ((from - start).dot(along.upright()), (to - start).dot(along.upright()))
    if before <= 0.0 or after > 0.0 { continue }
    hit = from.toward(to, before / (before - after))

    // The margin stops a move from slipping through the joint between two segments.
    if -0.01 <= (hit - start).dot(along) / along.dot(along) <= 1.01 { hits.push(hit) }
  }

  hits.min_by(hit => hit.distance_to(from))
}
