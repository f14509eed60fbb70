import ./ledge { Ledge }

// Four stitches of rock, and then ten of fabric, whose rows have 12, 15, 19 and 24 stitches.
// There's a shelf over the fabric, and a rock across a gap from it.
const ledges: List<Ledge> = [
  Ledge { left: Point(0.0, 500.0), span: 4, ground: :rock },
  Ledge { left: Point(64.0, 500.0), span: 10, ground: :fabric(:hump, :right) },
  Ledge { left: Point(144.0, 360.0), span: 10, ground: :rock },
  Ledge { left: Point(520.0, 500.0), span: 10, ground: :rock },
]

const sample = Reef(ledges, 200)

// A crab that has walked each of these distances, to the right unless it's negative.
fn after(walks: [Int], yarn_length: Size = 200) -> Crab {
  var crab = Crab(yarn_length)
  for steps in walks {
    for _ in 0..steps.abs() {
      crab.walk(sample, if steps < 0 { :left } else { :right })
    }
  }

  crab
}

test "each pass from pin to pin adds a row" {
  expect after([4, 11]).yarn.rows_on(1) == 0
  expect after([4, 12]).yarn.rows_on(1) == 1
  crab = after([4, 12, -15, 19])
  expect (crab.yarn.rows_on(1), crab.yarn.ball) == (3, 150)
  expect crab.position(sample) == Point(224.0, 500.0)
}

test "the crab stops at an edge, and spends no yarn there" {
  expect after([40]) == after([16])
  expect after([-5]).yarn.ball == 200
}

test "turning back unpicks an unfinished row, and then the chain that led to it" {
  expect after([4, 11, -11]).yarn.ball == 196
  expect after([4, 11, -15]).yarn.strand.is_empty()
}

test "overshooting a pin onto rock and coming back costs nothing" {
  expect after([4, 12, -15, -3, 3, 19]) == after([4, 12, -15, 19])
}

test "with an empty ball the crab can only go back" {
  expect after([30], yarn_length: 9).spot == Spot { ledge: 1, at: 5 }
  expect after([30, -2], yarn_length: 9).yarn.ball == 2
}

test "the next fold is hinted at on fabric, and not on rock" {
  expect after([3]).hint(sample) is none
  expect after([5]).hint(sample) == Fold { ledge: 1, rows: 1, lean: 0 }
  expect after([16]).hint(sample) == Fold { ledge: 1, rows: 2, lean: 0 }
}

test "the hint stays up on every step of a later row" {
  expect after([16, -15, each(0..19)]).hint(sample) == Fold { ledge: 1, rows: 3, lean: 0 }
}

test "pacing matches a plain count of the steps" (walks: List<i8>) {
  // The model keeps the crab's steps from the left pin, and which pin it last finished a row at.
  var at = -4, rows = 0, size = 12, finished = 0
  for steps in walks.first_items(6) {
    for _ in 0..Int(steps).abs() {
      at = (at + Int(steps).sign()).clamp(-4, size)
      if at != (if rows % 2 == 0 { size } else { 0 }) { continue }
      rows += 1
      finished += size
      size += rows + 2
      if at > 0 { at = size }
    }
  }

  crab = after(walks.first_items(6).map(steps => Int(steps)))
  expect crab.yarn.rows_on(1) == rows
  loose = if rows == 0 { at } else if rows % 2 == 0 { at.abs() } else { size - at }
  expect crab.yarn.in_reef() == 4 + finished + loose
}

test "marking matches a plain count of the steps" (walks: List<i8>) {
  // The crab tries a marker after each walk. The model has it `marker` steps from the left pin.
  var crab = after([4]), at = 0, rows = 0, size = 12, lean = 0, spare = 3
  var marker: Int? = none
  for walk in walks.first_items(12) {
    steps = Int(walk) % 16
    for _ in 0..steps.abs() {
      crab.walk(sample, if steps < 0 { :left } else { :right })
      at = (at + steps.sign()).clamp(-4, size)
      if marker is some(place) and (if rows % 2 == 0 { at < place } else { at > place }) {
        marker = none
        spare += 1
      }

      if at != (if rows % 2 == 0 { size } else { 0 }) { continue }
      if marker.take() is some(place) { lean += (2 * place - size).sign() }
      rows += 1
      size += rows + 2
      if at > 0 { at = size }
    }

    crab.mark(sample)
    if 0 < at < size and 2 * at != size and marker is none and spare > 0 {
      marker = at
      spare -= 1
    }

    pull = marker.map(place => (2 * place - size).sign()) else 0
    expect (crab.yarn.lean_of(1), crab.yarn.spare_markers) == (lean, spare)
    if at > 0 {
      expect crab.hint(sample) == Fold { ledge: 1, rows: rows + 1, lean: lean + pull }
    }
  }
}

fn moved(take crab: Crab, move: Move) -> Crab {
  crab.launch(sample, move)
  while crab.flight is not none and not crab.has_sunk() { crab.fly() }
  crab
}

test "the shelf is out of reach from two rows, and is hooked from three" {
  expect after([16, -15, 9]).plan(sample, :hook) is none
  crab = moved(after([16, -15, 19, -12]), :hook)
  expect crab.position(sample) == Point(144.0, 360.0) and crab.yarn.rows_on(1) == 3
}

test "a tug snaps the fold straight, and flings the crab further for each row" {
  expect moved(after([16]), :tug).has_sunk()
  var crab = after([16, -15, 19])
  crab.launch(sample, :tug)
  expect (crab.yarn.rows_on(1), crab.yarn.ball) == (0, 196)
  expect moved(crab, :tug).spot.ledge == 3
}

test "a fling goes the way that the crab faces" {
  crab = moved(after([16, -1]), :tug)
  expect crab.flight is none and crab.position(sample).x < 100.0
}

test "there's nothing to tug before a row is finished, or from the rock beside one" {
  crab = each(after([15]), after([16, -17]))
  expect moved(crab, :tug) == crab
}

test "the crab only drops where there's ground beneath it" {
  var crab = moved(after([16, -15, 19, -12]), :hook)
  expect moved(crab, :drop).spot.ledge == 1
  for _ in 0..8 { crab.walk(sample, :right) }
  expect crab.plan(sample, :drop) is none
}

test "after dropping onto a fold, the crab has to reach a pin before it can start a row" {
  var crab = moved(moved(after([16, -15, 19, -12]), :hook), :drop)
  for _ in 0..30 { crab.walk(sample, :right) }
  expect crab.yarn.rows_on(1) == 3
  for _ in 0..24 { crab.walk(sample, :left) }
  expect crab.yarn.rows_on(1) == 4
}

test "a hook needs both of its stitches on the ball" {
  to_the_top = [16, -15, 19, -12]
  short = after(to_the_top, yarn_length: each(62, 63))
  expect short.plan(sample, :hook)?.cost() == 2 and moved(short, :hook) == short
  crab = moved(after(to_the_top, yarn_length: 64), :hook)
  expect crab.position(sample) == Point(144.0, 360.0) and crab.yarn.ball == 0
}

test "a drop needs all of its stitches on the ball" {
  // Getting onto the shelf takes 64 stitches, and the drop takes 2.
  (yarn_length, ends_on) = each((64, 2), (65, 2), (66, 1))
  crab = moved(after([16, -15, 19, -12], yarn_length: yarn_length), :hook)
  expect moved(crab, :drop).spot.ledge == ends_on
}

test "a tug works with an empty ball, and fills it again" {
  var crab = after([16, -15, 19], yarn_length: 50)
  expect crab.yarn.ball == 0
  crab.launch(sample, :tug)
  expect crab.yarn.ball == 46 and crab.flight?.move == :tug
}
