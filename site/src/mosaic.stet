// Lays out the strand as tiles, in the order that the bleach will reach them.
import ./rules/point { Point, Way }
import ./rules/reef { Fold, Reef }
import ./rules/yarn { Link, Row, Yarn, stitches_in }

const least_depth = 9.0
const least_gap = 20.0

// One side of a tile.
pub data Post { foot: Point, head: Point }

// `fold` is the one that the tile's row makes, and a chain stitch has none. `hem` has any corners
// on the way back from its second foot to its first.
pub data Tile { first: Post, second: Post, fold: Fold?, hem: List<Point> = [] }

// The number of the tile's row, or 0 for a chain stitch.
pub fn Tile.row(self) -> Int { @fold?.rows else 0 }

pub fn Tile.center(self) -> Point {
  (@first.foot + @first.head + @second.foot + @second.head) / 4.0
}

pub fn tiles(reef: Reef, yarn: Yarn) -> List<Tile> {
  // There's a tile for each stitch in the reef.
  claim result.size == yarn.length - yarn.ball

  var laid = List<Tile>()
  for done, piece in yarn.strand {
    invariant laid.size == yarn.strand[..done].sum(stitches_in)

    match piece {
      :chain(link) => laid.push(chain_tile(link))
      :row(row) => laid.append(row_tiles(reef, row, Fold(yarn, row.ledge)))
    }
  }

  laid
}

// A marker that's `along` stitches from the start of the strand, and so on that tile.
pub data Marker { along: Int, pull: Way? }

pub fn markers(yarn: Yarn) -> List<Marker> {
  var found = List<Marker>(), start = 0
  for i, piece in yarn.strand {
    if piece is :row(row) and row.marker is some(stitch) {
      is_left_behind = row.made < row.stitches and i < yarn.strand.size - 1
      found.push(Marker {
        along: start + stitch - 1,
        pull: if is_left_behind { none } else { row.pull() },
      })
    }

    start += stitches_in(piece)
  }

  found
}

// Yarn that spans a gap in the mosaic, `along` stitches from the start of the strand.
pub data Thread { from: Point, to: Point, along: Int }

// A tug takes away the rows that led to where the crab stood, so a loose thread spans the gap.
pub fn threads(laid: [Tile]) -> List<Thread> {
  var found = List<Thread>()
  for i, tile in laid {
    to = laid.get(i + 1)?.first.head else break
    thread = Thread { from: tile.second.head, to, along: i + 1 }
    if thread.from.distance_to(to) >= least_gap { found.push(thread) }
  }

  found
}

fn chain_tile(link: Link) -> Tile {
  half = (link.to - link.from).unit().upright() * least_depth / 2.0
  first = Post { foot: link.from - half, head: link.from + half }
  Tile { first, second: Post { foot: link.to - half, head: link.to + half }, fold: none }
}

// Every row takes the lean of its ledge's `top` fold, whatever that was when the row was made.
fn row_tiles(reef: Reef, row: Row, top: Fold) -> List<Tile> {
  posts = List.filled_by(row.made + 1, i => post(reef, row, top, i))
  fold = Fold { ..top, rows: row.number }
  List.filled_by(row.made, i => {
    (first, second) = (posts[i], posts[i + 1])
    Tile { first, second, fold, hem: hem(reef, top, row.number - 1, second.foot, first.foot) }
  })
}

// Leaning deepens the hollows in the fold of this many rows, so a tile that spans one reaches in.
fn hem(reef: Reef, top: Fold, rows: Int, from: Point, to: Point) -> List<Point> {
  if top.lean == 0 or from.distance_to(to) < least_gap { return [] }
  corners = reef.shape(Fold { ..top, rows }).corners_between(from, to)
  corners.map(corner => tucked(reef, top, rows, corner))
}

// The post that is this many stitches from where a row began.
fn post(reef: Reef, row: Row, top: Fold, stitches: Int) -> Post {
  spacing = 1.0 / F64(row.stitches)
  share = F64(if row.way == :right { stitches } else { row.stitches - stitches }) * spacing
  below = reef.shape(Fold { ..top, rows: row.number - 1 })

  // Until the row is finished, its stitches are crowded onto the fold below.
  if row.made < row.stitches {
    half = below.up_at(share, spacing) * least_depth * 0.7
    middle = tucked(reef, top, row.number - 1, below.at(share))
    return Post { foot: middle - half, head: middle + half }
  }

  fold = reef.shape(Fold { ..top, rows: row.number })
  head = tucked(reef, top, row.number, fold.at(share))
  foot = tucked(reef, top, row.number - 1, below.nearest_to(head))

  // Rows crowd together near the pins, where a tile is widened so that it can still be seen.
  padding = fold.up_at(share, spacing) * max(0.0, least_depth - head.distance_to(foot)) / 2.0
  Post { foot: foot - padding, head: head + padding }
}

// Deep ruffles cut into the rows under them. So where a point on the fold of this many rows would
// poke out of a leaning top, it's pulled in.
fn tucked(reef: Reef, top: Fold, rows: Int, point: Point) -> Point {
  outline = reef.shape(top)
  if top.lean == 0 or rows == top.rows or outline.encloses(point) { return point }
  outline.nearest_to(point)
}
