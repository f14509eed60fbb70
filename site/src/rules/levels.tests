import ./game { Game }
import ./reef { Fold, Reef }
import ./yarn { row_size }

test "every fold that a level's yarn allows is pinned, and is as long as its stitches" {
  level = all[each(0..all.size)]
  folds = Reef(level.ledges, level.yarn)
  for i, ledge in level.ledges {
    var rows = 0, spent = 0
    while ledge.ground != :rock and spent <= level.yarn {
      rows += 1
      spent += row_size(ledge.span, rows)
      shape = folds.shape(Fold { ledge: i, rows })
      expect shape.points.first() == ledge.left and shape.points.last() == ledge.right()
      expect (shape.length() - F64(row_size(ledge.span, rows)) * 16.0).abs() < 0.01
    }
  }
}

test "no level can be finished just by walking ahead" {
  var game = Game(all[each(0..all.size)])
  while game.outcome is none { game.beat(:walk(:right)) }
  expect game.outcome != :cooled
}
