import ./helpers/tries { played }
import ./rules/crab { Crab }
import ./rules/curve { Curve }
import ./rules/game { Game }
import ./rules/ledge { Ledge, Pattern }
import ./rules/level { Leg, Level }
import ./rules/levels
import ./rules/route

test "the tiles follow the strand out along one row, and back along the next" {
  ground = Reef([Ledge { left: Point(0, 0), span: 10, ground: :fabric(:hump, :right) }], 99)
  var crab = Crab(99)
  for _ in 0..12 { crab.walk(ground, :right) }
  for _ in 0..15 { crab.walk(ground, :left) }
  crab.walk(ground, :right)
  laid = tiles(ground, crab.yarn)
  expect laid.map(tile => tile.row()) == List.filled(12, 1) + List.filled(15, 2) + [3]
  across = laid.map(tile => tile.center().x)
  expect across[..12].is_sorted() and across[12..27].reversed().is_sorted()
  expect across[27] < 16.0
}

test "each finished row's tiles reach up to the fold that was hinted at" {
  ledge = Ledge { left: Point(0, 0), span: 10, ground: :fabric(each(Pattern.all), :right) }
  ground = Reef([ledge], 240)
  var crab = Crab(240)
  for rows in 1..=8 {
    ghost = ground.shape(crab.hint(ground) else panic("there's no hint on fabric"))
    for _ in 0..ghost.segments() {
      crab.walk(ground, if rows % 2 == 1 { :right } else { :left })
    }

    corners = if rows % 2 == 1 { ghost.points } else { ghost.points.reversed() }
    laid = tiles(ground, crab.yarn).filter(tile => tile.row() == rows)
    expect laid.size == ghost.segments()

    // A thin tile is widened to 9, which can lift its top by half of that.
    for i, tile in laid { expect tile.first.head.distance_to(corners[i]) < 4.51 }
  }
}

// How far a point is outside a fold. One that's inside has the fold wind right round it.
fn overhang(top: Curve, point: Point) -> F64 {
  var turned = 0.0
  for i, corner in top.points {
    (from, to) = (corner - point, top.points[(i + 1) % top.points.size] - point)
    turned += from.upright().dot(to).atan2(from.dot(to))
  }

  edge = Curve { points: top.points + [top.points[0]] }
  if turned.abs() > 6.0 { 0.0 } else { edge.nearest_to(point).distance_to(point) }
}

test "no earlier row pokes out of a leaning fold, however late its markers go on" {
  (pull, first_marked) = (each(Way.all), each(1, 4, 8))
  ledge = Ledge { left: Point(352, 560), span: 10, ground: :fabric(each(Pattern.all), :right) }
  ground = Reef([ledge], 400)
  var crab = Crab(400)
  for rows in 1..=10 {
    while crab.yarn.rows_on(0) < rows {
      if rows >= first_marked and crab.next_pull(ground) == pull { crab.mark(ground) }
      crab.walk(ground, if rows % 2 == 1 { :right } else { :left })
    }

    if rows < first_marked { continue }
    top = ledge.fold(rows, lean: pull.step * min(3, rows + 1 - first_marked))
    for tile in tiles(ground, crab.yarn) {
      // A thin tile is widened to 9, so half of that can be over the edge.
      expect overhang(top, tile.first.head) < 4.51 and overhang(top, tile.first.foot) < 4.51
      expect tile.hem.all(corner => overhang(top, corner) < 0.01)
      if tile.row() == 1 { expect (tile.first.foot.y - 560.0).abs() < 4.51 }
      if tile.row() == rows {
        expect top.points.any(at => at.distance_to(tile.first.head) < 4.51)
      }
    }
  }
}

test "a leaning hump's tiles leave no hole wider than a thin tile" {
  zigzag = levels.zigzag()
  game = played(zigzag, zigzag.route[..10])
  top = zigzag.ledges[1].fold(6, lean: 3)
  outlines = tiles(game.reef, game.crab.yarn).map(tile => Curve {
    points: [tile.first.foot, tile.first.head, tile.second.head, tile.second.foot] + tile.hem,
  })

  for x in 90..410 by 6 {
    for y in 380..590 by 6 {
      point = Point(F64(x), F64(y))
      if overhang(top, point) == 0.0 { expect outlines.any(tile => overhang(tile, point) < 4.5) }
    }
  }
}

// The widest gap that's left when each tile and thread is followed in turn, up to the crab.
fn widest_gap(game: Game) -> F64 {
  laid = tiles(game.reef, game.crab.yarn)
  loose = threads(laid)
  var reached = game.level.ledges[0].left, widest = 0.0
  for i, tile in laid {
    widest = max(widest, reached.distance_to(tile.first.head))
    onward = loose.first_where(thread => thread.along == i + 1 and thread.from == tile.second.head)
    reached = onward?.to else tile.second.head
  }

  max(widest, reached.distance_to(game.position()))
}

test "the strand is unbroken up to the crab, whichever flight of a route the ball is too short for" {
  set_time_limit(120s)
  level = levels.all[each(0..levels.all.size)]
  var game = Game(level)
  commands = route.commands(game)
  for i, command in commands {
    game.beat(command)
    expect widest_gap(game) < 20.0
    if game.crab.flight is none { continue }
    var short = Game(Level { ..level, yarn: game.crab.yarn.in_reef() })
    for earlier in commands[..=i] { short.beat(earlier) }
    loop {
      expect widest_gap(short) < 20.0
      if short.crab.flight is none or short.outcome is not none { break }
      short.beat(:rest)
    }
  }
}

test "each marker is on the tile of its stitch, and one that was left behind has no pull" {
  legs: List<Leg> = [
    :right(11), :mark, :right(13), :left(2), :mark, :left(17), :pace(3), :left(1), :mark, :left(14),
    :make(:hook),
  ]
  (legs_played, last_pull) = each((10, some(Way.right)), (11, none))
  game = played(levels.casting_on(), legs[..legs_played])

  // The first, second and sixth rows begin after 28, 44 and 148 stitches.
  expect markers(game.crab.yarn) == [
    Marker { along: 30, pull: :left },
    Marker { along: 45, pull: :right },
    Marker { along: 148, pull: last_pull },
  ]
}
