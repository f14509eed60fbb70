fn ledge_of(pattern: Pattern, lean: Way = :right, span: u8 = 12) -> Ledge {
  Ledge { left: Point(0.0, 0.0), span, ground: :fabric(pattern, lean) }
}

fn height(fold: Curve) -> F64 { -(fold.points.map(point => point.y).min() else 0.0) }

test "a fold is pinned at both ends, and is exactly as long as its stitches" {
  ledge = ledge_of(each(Pattern.all), lean: each(Way.all), span: each(8, 14))
  for rows in 0..=11 {
    fold = ledge.fold(rows)
    expect fold.points.first() == ledge.left and fold.points.last() == ledge.right()
    expect fold.segments() == row_size(ledge.span, rows)
    expect (fold.length() - F64(fold.segments()) * 16.0).abs() < 0.01
  }
}

test "each row raises the fold" {
  ledge = ledge_of(each(Pattern.all))
  expect height(ledge.fold(0)) == 0.0
  for rows in 0..10 {
    expect height(ledge.fold(rows + 1)) > height(ledge.fold(rows))
  }
}

test "a little pacing stays between the pins, and more leans out past one" {
  pattern = each(Pattern.stairs, Pattern.curl)
  expect ledge_of(pattern).fold(1).points.all(point => 0.0 <= point.x <= 192.0)
  expect ledge_of(pattern).fold(8).points.any(point => point.x > 300.0)
  expect ledge_of(pattern, lean: :left).fold(8).points.any(point => point.x < -108.0)
}
