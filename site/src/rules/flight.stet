// The three ways off a ledge. A flight is planned whole before it starts, so the dotted line that
// the player is shown is the very path that the crab will take.
import ./ledge { stitch_length }
import ./point { Point, Way }
import ./reef { Reef, Spot, abyss }
import ./yarn { Yarn }

const claw_reach = 46.0
const gravity = 1000.0

// More than rounding can move a spot by, but too little to skip any other ground.
const clearance = 0.000001

// The pace is how many stitches the crab travels in a beat.
pub table Move | pace: Int {
  hook         | 1
  drop         | 2
  tug          | 3
}

// The path begins where the crab stood, and its points are about a stitch apart. A flight with no
// landing ends in the abyss.
pub data Flight { move: Move, path: List<Point>, landing: Spot? }

// How many stitches the whole path takes off the ball.
pub fn Flight.cost(self) -> Int { @path.size - 1 }

// A reach up to the nearest spot on a ledge that can't just be walked to.
pub fn hook(reef: Reef, yarn: Yarn, from: Spot) -> Flight? {
  claim if result is some(flight) { flight.landing is not none and flight.path.size >= 2 }

  start = reef.point(yarn, from)
  var above = List<(Spot, Point)>()
  for ledge in 0..reef.ledges.size {
    if ledge == from.ledge or reef.are_joined(ledge, from.ledge) { continue }
    above.append(reef.footholds(yarn, ledge).filter(((_, at)) => at.y < start.y))
  }

  (nearest, end) = try above.min_by(((_, at)) => at.distance_to(start))
  if end.distance_to(start) > claw_reach { return none }
  Flight { move: :hook, path: [start, start.toward(end, 0.5), end], landing: nearest }
}

// A fall straight down, which the crab only risks if there's ground beneath it.
pub fn drop(reef: Reef, yarn: Yarn, from: Spot) -> Flight? {
  claim if result is some(flight) { flight.landing is not none and flight.path.size >= 2 }

  flight = thrown(reef, yarn, :drop, reef.point(yarn, from), Point(0, 250))
  if (try flight.landing).ledge == from.ledge { none } else { flight }
}

// The fling that ripping out the latest rows would give. Each row throws the crab further.
pub fn tug(reef: Reef, yarn: Yarn, from: Spot, way: Way) -> Flight? {
  claim (result is not none) == yarn.has_latest_row_on(from.ledge)

  var ripped = copy yarn
  ripped.rip(from.ledge)
  rows = F64(yarn.rows_on(from.ledge) - ripped.rows_on(from.ledge))
  if rows == 0.0 { return none }
  (rise, range) = (36.0 + 12.0 * rows, 40.0 + 100.0 * rows)
  lift = (2.0 * gravity * rise).sqrt()
  velocity = Point(F64(way.step) * range * gravity / (2.0 * lift), -lift)
  thrown(reef, ripped, :tug, reef.point(yarn, from), velocity)
}

fn thrown(reef: Reef, yarn: Yarn, move: Move, start: Point, launch: Point) -> Flight {
  var path: List<Point> = [start], velocity = launch, position = start + launch.unit()
  while position.y < abyss {
    seconds = stitch_length / velocity.length()
    next = position + (velocity + Point(0, gravity * seconds / 2.0)) * seconds

    // Looking from just clear of the ground keeps the crab from landing where it took off.
    from = if path.size == 1 { start + launch.unit() * clearance } else { position }
    if reef.landing(yarn, from, next) is some(landing) {
      path.push(reef.point(yarn, landing))
      return Flight { move, path, landing }
    }

    velocity.y += gravity * seconds
    position = next
    path.push(position)
  }

  Flight { move, path, landing: none }
}
