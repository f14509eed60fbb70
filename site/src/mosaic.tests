import ./rules/crab { Crab }
import ./rules/ledge { Ledge }

test "the tiles follow the strand out along one row, and back along the next" {
  ground = Reef([Ledge { left: Point(0, 0), span: 10, ground: :fabric(:hump, :right) }], 99)
  var crab = Crab(99)
  for _ in 0..12 { crab.walk(ground, :right) }
  for _ in 0..15 { crab.walk(ground, :left) }
  crab.walk(ground, :right)
  laid = tiles(ground, crab.yarn)
  expect laid.map(tile => tile.row()) == List.filled(12, 1) + List.filled(15, 2) + [3]
  across = laid.map(tile => tile.center().x)
  expect across[..12].is_sorted() and across[12..27].reversed().is_sorted()
  expect across[27] < 16.0
}
