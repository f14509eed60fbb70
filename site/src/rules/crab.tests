import ./ledge { Ledge }

// Four stitches of rock, and then ten of fabric, whose rows have 12, 15, 19 and 24 stitches.
const ledges: List<Ledge> = [
  Ledge { left: Point(0.0, 500.0), span: 4, ground: :rock },
  Ledge { left: Point(64.0, 500.0), span: 10, ground: :fabric(:hump, :right) },
]

const sample = Reef(ledges, 200)

// A crab that has walked each of these distances, to the right unless it's negative.
fn after(walks: [Int], yarn_length: Size = 200) -> Crab {
  var crab = Crab(yarn_length)
  for steps in walks {
    for _ in 0..steps.abs() {
      crab.walk(sample, if steps < 0 { :left } else { :right })
    }
  }

  crab
}

test "each pass from pin to pin adds a row" {
  expect after([4, 11]).yarn.rows_on(1) == 0
  expect after([4, 12]).yarn.rows_on(1) == 1
  crab = after([4, 12, -15, 19])
  expect (crab.yarn.rows_on(1), crab.yarn.ball) == (3, 150)
  expect crab.position(sample) == Point(224.0, 500.0)
}

test "the crab stops at an edge, and spends no yarn there" {
  expect after([40]) == after([16])
  expect after([-5]).yarn.ball == 200
}

test "turning back unpicks an unfinished row, and then the chain that led to it" {
  expect after([4, 11, -11]).yarn.ball == 196
  expect after([4, 11, -15]).yarn.strand.is_empty()
}

test "overshooting a pin onto rock and coming back costs nothing" {
  expect after([4, 12, -15, -3, 3, 19]) == after([4, 12, -15, 19])
}

test "with an empty ball the crab can only go back" {
  expect after([30], yarn_length: 9).spot == Spot { ledge: 1, at: 5 }
  expect after([30, -2], yarn_length: 9).yarn.ball == 2
}

test "the next fold is hinted at on fabric, and not on rock" {
  expect after([3]).hint(sample) is none
  expect after([5]).hint(sample) == Fold { ledge: 1, rows: 1 }
  expect after([16]).hint(sample) == Fold { ledge: 1, rows: 2 }
}

test "pacing matches a plain count of the steps" (walks: List<i8>) {
  // The model keeps the crab's steps from the left pin, and which pin it last finished a row at.
  var at = -4, rows = 0, size = 12, finished = 0
  for steps in walks.first_items(6) {
    for _ in 0..Int(steps).abs() {
      at = (at + Int(steps).sign()).clamp(-4, size)
      if at != (if rows % 2 == 0 { size } else { 0 }) { continue }
      rows += 1
      finished += size
      size += rows + 2
      if at > 0 { at = size }
    }
  }

  crab = after(walks.first_items(6).map(steps => Int(steps)))
  expect crab.yarn.rows_on(1) == rows
  loose = if rows == 0 { at } else if rows % 2 == 0 { at.abs() } else { size - at }
  expect crab.yarn.in_reef() == 4 + finished + loose
}
