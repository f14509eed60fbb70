const corner = Curve { points: [Point(0.0, 0.0), Point(30.0, 0.0), Point(30.0, 10.0)] }

test "an even cut measures round corners" {
  expect corner.length() == 40.0
  expect corner.cut_evenly(2).points == [Point(0.0, 0.0), Point(20.0, 0.0), Point(30.0, 10.0)]
}

test "a move lands from above, and passes through from below or past the end" {
  expect corner.landing(Point(10.0, -5.0), Point(20.0, 5.0)) == Point(15.0, 0.0)
  expect corner.landing(Point(20.0, 5.0), Point(10.0, -5.0)) is none
  expect corner.landing(Point(-5.0, -5.0), Point(-5.0, 5.0)) is none
}
