fn ledge_of(pattern: Pattern, way: Way = :right, span: u8 = 12) -> Ledge {
  Ledge { left: Point(0.0, 0.0), span, ground: :fabric(pattern, way) }
}

fn height(fold: Curve) -> F64 { -(fold.points.map(point => point.y).min() else 0.0) }

test "a fold is pinned at both ends, and is exactly as long as its stitches" {
  ledge = ledge_of(each(Pattern.all), way: each(Way.all), span: each(8, 14))
  lean = each(-3..=3)
  for rows in 0..=11 {
    fold = ledge.fold(rows, lean: lean)
    expect fold.points.first() == ledge.left and fold.points.last() == ledge.right()
    expect fold.segments() == row_size(ledge.span, rows)
    expect (fold.length() - F64(fold.segments()) * 16.0).abs() < 0.01
  }
}

test "each row raises the fold" {
  ledge = ledge_of(each(Pattern.all))
  expect height(ledge.fold(0)) == 0.0
  for rows in 0..10 {
    expect height(ledge.fold(rows + 1)) > height(ledge.fold(rows))
  }
}

test "a little pacing stays between the pins, and more leans out past one" {
  pattern = each(Pattern.stairs, Pattern.curl)
  expect ledge_of(pattern).fold(1).points.all(point => 0.0 <= point.x <= 192.0)
  expect ledge_of(pattern).fold(8).points.any(point => point.x > 300.0)
  expect ledge_of(pattern, way: :left).fold(8).points.any(point => point.x < -108.0)
}

fn mean_x(fold: Curve) -> F64 { fold.points.sum(point => point.x) / F64(fold.points.size) }

test "from four rows up, each notch moves a fold to the right, and part of it by a whole stitch" {
  ledge = ledge_of(each(Pattern.all), way: each(Way.all), span: each(8, 14))
  for rows in 4..=11 {
    folds = List.filled_by(7, i => ledge.fold(rows, lean: i - 3))
    for i in 1..7 {
      (before, after) = (folds[i - 1], folds[i])
      expect mean_x(after) > mean_x(before)
      expect after.points.size.any_below(
        at => after.points[at].distance_to(before.points[at]) > 16.0
      )
    }
  }
}

test "each notch moves the top of Casting On's five rows by a stitch and a half" {
  hump = ledge_of(:hump, span: 14)
  tops = List.filled_by(7, i => hump.fold(5, lean: i - 3).points.sorted_by(point => point.y)[0])
  for i in 1..7 { expect tops[i].x - tops[i - 1].x >= 24.0 }
}
