// A level's ledges, with every fold that they could take worked out in advance. Which fold a ledge
// has now depends on the rows and markers in the yarn, so that's passed to most of what's here.
import ./curve { Curve }
import ./ledge { Ledge }
import ./point { Point, Way }
import ./yarn { Yarn, marker_count, row_size }

// There's nothing to land on below the abyss, or above the sky.
pub const abyss = 800.0
const sky = -3000.0

// A place to stand, which is `at` steps from a ledge's left end.
pub data Spot { ledge: Int, at: Int }

// Names the shape that a ledge has with this many rows, and this many notches of lean to the right.
pub data Fold { ledge: Int, rows: Int, lean: Int }

// The fold that a ledge has now.
pub fn Fold.new(yarn: Yarn, ledge: Int) -> Fold {
  Fold { ledge, rows: yarn.rows_on(ledge), lean: yarn.lean_of(ledge) }
}

const leans: List<Int> = List.filled_by(2 * marker_count + 1, i => i - marker_count)

pub type Reef { pub readonly ledges: List<Ledge>, shapes: List<List<List<Curve>>> }

pub fn Reef.new(ledges: [Ledge], yarn_length: Int) -> Reef {
  Reef { ledges, shapes: ledges.map(ledge => shapes_of(ledge, yarn_length)) }
}

// These go by rows, and then by lean. The yarn can't finish the last row, which is only ever a
// hint.
fn shapes_of(ledge: Ledge, yarn_length: Int) -> List<List<Curve>> {
  var shapes: List<List<Curve>> = [ledge.folds(0, leans)], spent = 0
  while ledge.ground != :rock and spent <= yarn_length {
    spent += row_size(ledge.span, shapes.size)
    shapes.push(ledge.folds(shapes.size, leans))
  }

  shapes
}

pub fn Reef.shape(self, fold: Fold) -> read Curve {
  @shapes[fold.ledge][fold.rows][fold.lean + marker_count]
}

pub fn Reef.surface(self, yarn: Yarn, ledge: Int) -> read Curve {
  // Flights ask this at every stitch, so rock is spared a reading of the strand.
  @shape(if @is_fabric(ledge) { Fold(yarn, ledge) } else { Fold { ledge, rows: 0, lean: 0 } })
}

pub fn Reef.is_fabric(self, ledge: Int) -> Bool { @ledges[ledge].ground != :rock }

// How many steps it takes to cross a ledge. On fabric, that's one for each stitch of the next row.
pub fn Reef.steps(self, yarn: Yarn, ledge: Int) -> Int {
  row_size(@ledges[ledge].span, if @is_fabric(ledge) { yarn.rows_on(ledge) + 1 } else { 0 })
}

pub fn Reef.end(self, yarn: Yarn, ledge: Int, way: Way) -> Spot {
  Spot { ledge, at: if way == :left { 0 } else { @steps(yarn, ledge) } }
}

fn Reef.share(self, yarn: Yarn, spot: Spot) -> F64 { F64(spot.at) / F64(@steps(yarn, spot.ledge)) }

pub fn Reef.point(self, yarn: Yarn, spot: Spot) -> Point {
  @surface(yarn, spot.ledge).at(@share(yarn, spot))
}

// Which way is up for a crab that's clinging to this spot. On a pin, it stands level.
pub fn Reef.up(self, yarn: Yarn, spot: Spot) -> Point {
  steps = @steps(yarn, spot.ledge)
  if spot.at == 0 or spot.at == steps { return Point(0, -1) }
  @surface(yarn, spot.ledge).up_at(@share(yarn, spot), 1.6 / F64(steps))
}

// Where a step starts from. At a ledge's end that's the ledge which joins it, if there is one.
pub fn Reef.step_start(self, yarn: Yarn, spot: Spot, way: Way) -> Spot? {
  if spot != @end(yarn, spot.ledge, way) { return spot }
  @end(yarn, try @neighbor(spot.ledge, way), way.opposite())
}

fn Reef.neighbor(self, ledge: Int, way: Way) -> Int? {
  @ledges.find_where(other => other.end(way.opposite()) == @ledges[ledge].end(way))
}

pub fn Reef.are_joined(self, ledge: Int, other: Int) -> Bool {
  Way.all.any(way => @neighbor(ledge, way) == other)
}

pub fn Reef.spots(self, yarn: Yarn, ledge: Int) -> List<Spot> {
  List.filled_by(@steps(yarn, ledge) + 1, at => Spot { ledge, at })
}

// Each of a ledge's spots with its point. Looking up the fold just once saves reading the strand
// again for each.
pub fn Reef.footholds(self, yarn: Yarn, ledge: Int) -> List<(Spot, Point)> {
  top = @surface(yarn, ledge)
  steps = F64(@steps(yarn, ledge))
  @spots(yarn, ledge).map(spot => (spot, top.at(F64(spot.at) / steps)))
}

// The spot where a straight move first meets a ledge, if it does.
pub fn Reef.landing(self, yarn: Yarn, from: Point, to: Point) -> Spot? {
  var hits = List<(Int, Point)>()
  for ledge in 0..@ledges.size {
    if @surface(yarn, ledge).landing(from, to) is some(hit) { hits.push((ledge, hit)) }
  }

  (ledge, first) = try hits.min_by(((_, hit)) => hit.distance_to(from))
  @footholds(yarn, ledge).min_by(((_, at)) => at.distance_to(first))?.0
}

// How far down light gets, before a ledge or a fold stops it.
pub fn Reef.skyline(self, yarn: Yarn, x: F64) -> F64 {
  var depth = abyss
  for ledge in 0..@ledges.size {
    if @surface(yarn, ledge).landing(Point(x, sky), Point(x, depth)) is some(hit) { depth = hit.y }
  }

  depth
}
