// Tries on a tight ball, in the levels themselves.
import ../helpers/tries { played }
import ./game { Game }
import ./level { Leg }
import ./levels
import ./route

test "a tight ball is 30 stitches shorter, but for 23 in Place Marker and 25 in Zigzag" {
  expect levels.all.map(level => Game(level).crab.yarn.length)
    == [220, 450, 440, 200, 150, 280, 400, 400, 300, 200, 350, 220, 760]
  expect levels.all.map(level => Game(level, is_tight: true).crab.yarn.length)
    == [190, 420, 410, 170, 120, 250, 370, 370, 270, 177, 320, 195, 730]
}

test "all along a tight route, a usual try that's told the same differs only in its ball" {
  set_time_limit(120s)
  level = levels.all[each(0..levels.all.size)]
  var tight = Game(level, is_tight: true), usual = Game(level)
  expect tight.reef == usual.reef and tight.crab.yarn.strand == usual.crab.yarn.strand
  for command in route.commands(tight) {
    tight.beat(command)
    usual.beat(command)
    expect tight.crab.yarn.strand == usual.crab.yarn.strand and tight.position() == usual.position()
    expect tight.crab.yarn.spare_markers == usual.crab.yarn.spare_markers
    expect (tight.lead(), tight.has_pearl, tight.outcome)
      == (usual.lead(), usual.has_pearl, usual.outcome)
  }
}

// The stitches in the reef and on the ball, after these legs of Casting On.
fn sum_after(legs: [Leg], is_tight: Bool) -> (Int, Int) {
  yarn = played(levels.casting_on(), legs, is_tight: is_tight).crab.yarn
  (yarn.in_reef(), yarn.ball)
}

test "a tight ball runs out where the usual one goes on" {
  expect sum_after([:right(8), :pace(6)], true) == (189, 1)
  expect sum_after([:right(8), :pace(6), :right(2)], true) == (190, 0)
  expect sum_after([:right(8), :pace(6), :right(2)], false) == (191, 29)
}
