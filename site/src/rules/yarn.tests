const link = Link { from: Point(0.0, 0.0), to: Point(16.0, 0.0) }

// Crochets a whole row on a ledge that spans ten stitches.
fn add_row(edit yarn: Yarn, ledge: Int, way: Way = :right, marker: Int? = none) {
  yarn.begin_row(ledge, 10, way)
  while yarn.working_row() is some(row) {
    if row.made == marker { yarn.mark() }
    yarn.crochet()
  }
}

test row_size {
  10, 0 => 10
  10, 1 => 12
  10, 2 => 15
  10, 3 => 19
}

test "a row counts once its last stitch is made" {
  var yarn = Yarn(100)
  yarn.begin_row(0, 10, :right)
  for _ in 0..10 { yarn.crochet() }
  expect (yarn.rows_on(0), yarn.in_reef(), yarn.ball) == (0, 11, 89)
  yarn.crochet()
  expect (yarn.rows_on(0), yarn.in_reef(), yarn.ball) == (1, 12, 88)
}

test "unpicking takes back a working row and a chain, and stops at a finished row" {
  var yarn = Yarn(100)
  add_row(edit yarn, 0)
  yarn.chain(link)
  yarn.begin_row(1, 10, :left)
  yarn.crochet()
  for ball in [86, 87, 88, 88] {
    yarn.unpick()
    expect yarn.ball == ball
  }
}

test "a rip takes the latest rows and what was trailed after them, but not the way there" {
  var yarn = Yarn(100)
  yarn.chain(link)
  add_row(edit yarn, 0)
  add_row(edit yarn, 0)
  yarn.chain(link)
  yarn.rip(0)
  expect yarn.strand == [Piece.chain(link)] and yarn.ball == 99
}

test "a row on another ledge locks in the rows before it" {
  var yarn = Yarn(100)
  for ledge in [0, 1, 0, 0] { add_row(edit yarn, ledge) }
  expect yarn.latest_rows_start(1) is none
  yarn.rip(0)
  expect (yarn.rows_on(0), yarn.rows_on(1), yarn.ball) == (1, 1, 76)
  expect yarn.latest_rows_start(0) is none
}

test "ripping out the rows that locked others in frees them" {
  var yarn = Yarn(100)
  for ledge in [0, 0, 1] { add_row(edit yarn, ledge) }
  yarn.rip(1)
  yarn.rip(0)
  expect yarn.strand.is_empty()
}

fn lean_from(way: Way, marker: Int) -> Int {
  var yarn = Yarn(100)
  add_row(edit yarn, 0, way: way, marker: marker)
  yarn.lean_of(0)
}

// The row has twelve stitches.
test lean_from {
  :right, 1  => -1
  :right, 5  => -1
  :right, 7  => 1
  :right, 11 => 1
  :left, 5   => 1
  :left, 7   => -1
}

test "a rip gives back the markers of the rows that it takes, and locked-in rows keep theirs" {
  var yarn = Yarn(100)
  for ledge in [0, 1, 0] { add_row(edit yarn, ledge, marker: 1) }
  expect (yarn.lean_of(0), yarn.lean_of(1), yarn.spare_markers) == (-2, -1, 0)
  yarn.rip(0)
  expect (yarn.lean_of(0), yarn.lean_of(1), yarn.spare_markers) == (-1, -1, 1)
}

test "a marker on a row's first stitch comes back as the row goes" {
  var yarn = Yarn(100)
  yarn.begin_row(0, 10, :right)
  yarn.mark()
  yarn.unpick()
  expect yarn == Yarn(100)
}

test "a marker in a row left unfinished pulls nothing, and stays until that row is ripped out" {
  var yarn = Yarn(100)
  for _ in 0..2 {
    yarn.begin_row(0, 10, :right)
    yarn.mark()
    yarn.chain(link)
    add_row(edit yarn, 0)
  }

  expect (yarn.lean_of(0), yarn.spare_markers) == (0, 1)

  // The first of them was on the way to the rows, which a rip keeps.
  yarn.rip(0)
  expect (yarn.in_reef(), yarn.spare_markers) == (2, 2)
}
