// The crab's one length of yarn. Part of it is a strand that has been worked into the reef, and the
// rest is on the ball. The strand is the only record of which rows each ledge has, and of its lean.
import ./point { Point, Way }

pub const marker_count = 3

// One chain stitch, which the crab trails wherever it goes without crocheting a row.
pub data Link { from: Point, to: Point }

// One pass along a ledge. The ledge's first row is number 1, and a row buckles once it's all made.
// `marker` is the stitch that has one, counting from 1, and is never halfway or on the far pin.
pub data Row { ledge: Int, number: Int, way: Way, stitches: Int, made: Int, marker: Int? = none }
  where 1 <= made <= stitches
    and (marker is not some(stitch)
      or (1 <= stitch <= made and stitch < stitches and stitch != stitches - stitch))

// Which pin is nearer after this many steps along a row. Halfway, neither is.
fn Row.nearer_pin(self, steps: Int) -> Way? {
  if steps == @stitches - steps { return none }
  if steps < @stitches - steps { @way.opposite() } else { @way }
}

// The way that a row's marker pulls, once the row is finished.
pub fn Row.pull(self) -> Way? { @nearer_pin(try @marker) }

pub type Piece = chain(Link) | row(Row)

pub fn stitches_in(piece: Piece) -> Int {
  match piece {
    :chain(_) => 1
    :row(row) => row.made
  }
}

// The ledge that this piece has buckled, if it's a finished row.
pub fn buckled_ledge(piece: Piece) -> Int? {
  if piece is :row(row) and row.made == row.stitches { row.ledge } else { none }
}

fn has_marker(piece: Piece) -> Bool { piece is :row(row) and row.marker is not none }

// How many notches to the right this piece leans a ledge.
fn notches(piece: Piece, ledge: Int) -> Int {
  if piece is :row(row) and buckled_ledge(piece) == ledge { row.pull()?.step else 0 } else { 0 }
}

// How many stitches a row has, on a ledge whose pins are `span` stitches apart. The first row gains
// two stitches, the second three more, and so on.
pub fn row_size(span: Int, number: Int) -> Int { span + number * (number + 3) / 2 }

pub proof fn each_row_has_more_stitches_than_the_last(span: u16, number: u16) {
  claim row_size(span, 0) == span
  claim row_size(span, Int(number) + 1) > row_size(span, number)
}

pub type Yarn {
  pub readonly length: Int,
  pub readonly ball: Int,
  pub readonly strand: List<Piece>,
  pub readonly spare_markers: Int = marker_count,
}
  // Yarn in the reef plus yarn on the ball always adds up to the same length.
  claim @strand.sum(stitches_in) + @ball == @length
  // The crab never works with yarn that it doesn't have.
  claim @ball >= 0
  // Markers in the reef plus spare markers always make three.
  claim @strand.count(has_marker) + @spare_markers == 3 and @spare_markers >= 0
  // Each ledge's rows are numbered in order, so a row's number says which fold it makes.
  claim every i in 0..@strand.size {
    if @strand[i] is :row(row) {
      row.number == @strand[..i].count(piece => buckled_ledge(piece) == row.ledge) + 1
    }
  }

pub fn Yarn.new(length: Size) -> Yarn {
  claim result.length == length and result.ball == length and result.spare_markers == 3

  Yarn { length, ball: length, strand: [] }
}

pub fn Yarn.in_reef(self) -> Int {
  claim result + @ball == @length

  @strand.sum(stitches_in)
}

// How many finished rows a ledge has.
pub fn Yarn.rows_on(self, ledge: Int) -> Int {
  @strand.count(piece => buckled_ledge(piece) == ledge)
}

// How many notches a ledge leans to the right. A lean to the left is negative.
pub fn Yarn.lean_of(self, ledge: Int) -> Int {
  // It's the markers that pull right in the ledge's finished rows, less those that pull left.
  claim result
    == @strand.count(piece => pulls(piece, ledge, :right))
      - @strand.count(piece => pulls(piece, ledge, :left))

  // No notch comes free, so there's never a lean that the reef has no fold for.
  claim result.abs() <= 3 - @spare_markers

  @strand.sum(piece => notches(piece, ledge))
}

// Whether a piece is one of a ledge's finished rows, with a marker that's nearer the pin this way.
spec fn pulls(piece: Piece, ledge: Int, way: Way) -> Bool {
  piece is :row(row)
    and row.ledge == ledge
    and row.made == row.stitches
    and row.marker is some(stitch)
    and if row.way == way { 2 * stitch > row.stitches } else { 2 * stitch < row.stitches }
}

// The unfinished row at the end of the strand.
pub fn Yarn.working_row(self) -> Row? {
  if @strand.last() is some(:row(row)) and row.made < row.stitches { row } else { none }
}

pub fn Yarn.chain(edit self, link: Link) {
  require @ball > 0
  claim @length == old @length and @ball == old @ball - 1
  claim every ledge: Int { @rows_on(ledge) == (old self).rows_on(ledge) }
  claim every ledge: Int { @lean_of(ledge) == (old self).lean_of(ledge) }

  @strand.push(:chain(link))
  @ball -= 1
}

// Makes the first stitch of a ledge's next row.
pub fn Yarn.begin_row(edit self, ledge: Int, span: Size, way: Way) {
  require @ball > 0
  claim @length == old @length and @ball == old @ball - 1
  claim every other: Int { @rows_on(other) == (old self).rows_on(other) }
  claim every other: Int { @lean_of(other) == (old self).lean_of(other) }
  claim @working_row() is some(row)
    and (row.ledge, row.way, row.made) == (ledge, way, 1)
    and row.marker is none
    and row.number == @rows_on(ledge) + 1
    and row.stitches == row_size(span, row.number)

  number = @rows_on(ledge) + 1
  @strand.push(:row(Row { ledge, number, way, stitches: row_size(span, number), made: 1 }))
  @ball -= 1
}

// Adds a stitch to the working row. Its last stitch gives its ledge one more row.
pub fn Yarn.crochet(edit self) {
  require @ball > 0
  claim @length == old @length and @ball == old @ball - 1
  claim old @working_row() is some(row) and every ledge: Int {
    is_finished = ledge == row.ledge and row.made + 1 == row.stitches
    @rows_on(ledge) == (old self).rows_on(ledge) + if is_finished { 1 } else { 0 }
  }

  // Only then does its marker pull.
  claim old @working_row() is some(row) and every ledge: Int {
    is_finished = ledge == row.ledge and row.made + 1 == row.stitches
    @lean_of(ledge)
      == (old self).lean_of(ledge) + if is_finished { row.pull()?.step else 0 } else { 0 }
  }

  working = @working_row() else panic("there's no row to add to")
  @strand.pop()
  @strand.push(:row(Row { ..working, made: working.made + 1 }))
  @ball -= 1
}

// The way that a marker on the latest stitch would pull, unless it would be refused.
pub fn Yarn.next_pull(self) -> Way? {
  row = try @working_row()
  if row.marker is none and @spare_markers > 0 { row.nearer_pin(row.made) } else { none }
}

// Clips a marker onto the working row's latest stitch.
pub fn Yarn.mark(edit self) {
  require @next_pull() is not none
  claim @length == old @length and @ball == old @ball and @spare_markers == old @spare_markers - 1
  claim old @working_row() is some(row)
    and @working_row() is some(marked)
    and marked.marker == row.made
    and Row { ..marked, marker: none } == row
  claim every ledge: Int {
    @rows_on(ledge) == (old self).rows_on(ledge) and @lean_of(ledge) == (old self).lean_of(ledge)
  }

  working = @working_row() else panic("there's no row to mark")
  @strand.pop()
  @strand.push(:row(Row { ..working, marker: working.made }))
  @spare_markers -= 1
}

// Winds the last stitch back onto the ball. A finished row is left alone, as only a tug undoes it.
pub fn Yarn.unpick(edit self) {
  claim @length == old @length
  claim every ledge: Int { @rows_on(ledge) == (old self).rows_on(ledge) }
  claim every ledge: Int { @lean_of(ledge) == (old self).lean_of(ledge) }

  // A marker comes back just when it's on that very stitch.
  spec is_freed = old @working_row() is some(row) and row.marker == row.made
  claim @spare_markers == old @spare_markers + if is_freed { 1 } else { 0 }

  last = @strand.last() else return
  if buckled_ledge(last) is not none { return }
  @strand.pop()
  @ball += 1
  :row(row) = last else return
  is_marked = row.marker == row.made
  if is_marked { @spare_markers += 1 }
  marker = if is_marked { none } else { row.marker }
  if row.made > 1 {
    @strand.push(:row(Row { ..row, made: row.made - 1, marker }))
  }
}

// Where in the strand the latest rows begin, if they're on this ledge. Yarn only unravels from its
// end, so a row on another ledge locks in all that came before it.
pub fn Yarn.latest_rows_start(self, ledge: Int) -> Int? {
  last_elsewhere = @strand.find_last_where(piece => (buckled_ledge(piece) else ledge) != ledge)
  unlocked = (last_elsewhere else -1) + 1
  unlocked + try @strand[unlocked..].find_where(piece => buckled_ledge(piece) == ledge)
}

// Whether the last row to be finished is on this ledge.
pub spec fn Yarn.has_latest_row_on(self, ledge: Int) -> Bool {
  any i in 0..@strand.size {
    buckled_ledge(@strand[i]) == ledge
      and every later in i + 1..@strand.size { buckled_ledge(@strand[later]) is none }
  }
}

// Rips out the latest rows, if they're on this ledge, with whatever was trailed after them.
pub fn Yarn.rip(edit self, ledge: Int) {
  claim @length == old @length
  claim every other: Int {
    other == ledge
      or (@rows_on(other) == (old self).rows_on(other)
        and @lean_of(other) == (old self).lean_of(other))
  }

  // The strand is cut back to where one of this ledge's rows began, so the way there is kept.
  claim if (old self).has_latest_row_on(ledge) {
    @rows_on(ledge) < (old self).rows_on(ledge)
      and @strand.size < old @strand.size
      and identical(@strand[..], (old @strand)[..@strand.size])
      and buckled_ledge((old @strand)[@strand.size]) == ledge
  } else {
    identical(self, old self)
  }

  // It doesn't stop until it has run out of this ledge's rows, or met another's.
  claim not @has_latest_row_on(ledge)

  start = @latest_rows_start(ledge) else return
  ripped = @strand.split_off(start)
  @ball += ripped.sum(stitches_in)
  @spare_markers += ripped.count(has_marker)
}
