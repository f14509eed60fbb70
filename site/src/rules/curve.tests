const corner = Curve { points: [Point(0.0, 0.0), Point(30.0, 0.0), Point(30.0, 10.0)] }

test "an even cut measures round corners" {
  expect corner.length() == 40.0
  expect corner.cut_evenly(2).points == [Point(0.0, 0.0), Point(20.0, 0.0), Point(30.0, 10.0)]
}

test "a move lands from above, and passes through from below or past the end" {
  expect corner.landing(Point(10.0, -5.0), Point(20.0, 5.0)) == Point(15.0, 0.0)
  expect corner.landing(Point(20.0, 5.0), Point(10.0, -5.0)) is none
  expect corner.landing(Point(-5.0, -5.0), Point(-5.0, 5.0)) is none
}

test "an arch encloses what's under it, down to the very line between its ends" {
  arch = Curve { points: [Point(0, 0), Point(30, -20), Point(20, 0)] }
  expect arch.encloses(Point(22, -10)) and arch.encloses(Point(10, 0))
  expect not arch.encloses(each(Point(5, -10), Point(28, -10), Point(10, 1), Point(5, -20)))
}
