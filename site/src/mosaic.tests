import ./rules/crab { Crab }
import ./rules/ledge { Ledge, Pattern }

test "the tiles follow the strand out along one row, and back along the next" {
  ground = Reef([Ledge { left: Point(0, 0), span: 10, ground: :fabric(:hump, :right) }], 99)
  var crab = Crab(99)
  for _ in 0..12 { crab.walk(ground, :right) }
  for _ in 0..15 { crab.walk(ground, :left) }
  crab.walk(ground, :right)
  laid = tiles(ground, crab.yarn)
  expect laid.map(tile => tile.row()) == List.filled(12, 1) + List.filled(15, 2) + [3]
  across = laid.map(tile => tile.center().x)
  expect across[..12].is_sorted() and across[12..27].reversed().is_sorted()
  expect across[27] < 16.0
}

test "each finished row's tiles reach up to the fold that was hinted at" {
  ledge = Ledge { left: Point(0, 0), span: 10, ground: :fabric(each(Pattern.all), :right) }
  ground = Reef([ledge], 240)
  var crab = Crab(240)
  for rows in 1..=8 {
    ghost = ground.shape(crab.hint(ground) else panic("there's no hint on fabric"))
    for _ in 0..ghost.segments() {
      crab.walk(ground, if rows % 2 == 1 { :right } else { :left })
    }

    corners = if rows % 2 == 1 { ghost.points } else { ghost.points.reversed() }
    laid = tiles(ground, crab.yarn).filter(tile => tile.row() == rows)
    expect laid.size == ghost.segments()

    // A thin tile is widened to 9, which can lift its top by half of that.
    for i, tile in laid { expect tile.first.head.distance_to(corners[i]) < 4.51 }
  }
}
