// Paying for hooks, drops and tugs, in the levels themselves.
import ../helpers/tries { from_first_pin, is_refused }
import ./levels { casting_on, over_the_top, parasol }

test "one stitch doesn't buy a drop of twelve, or a hook of two" {
  high_up = from_first_pin(parasol(), [:pace(10), :right(26)])
  expect high_up.crab.yarn.ball == 1 and is_refused(high_up, :launch(:drop))
  under_the_shelf = from_first_pin(casting_on(), [:pace(6), :right(30)])
  expect under_the_shelf.crab.yarn.ball == 1 and is_refused(under_the_shelf, :launch(:hook))
}

test "six stitches pay for a drop of six, and five don't" {
  (steps, ball) = each((57, 6), (58, 5))
  game = from_first_pin(over_the_top(), [:pace(10), :right(steps)])
  expect game.crab.yarn.ball == ball and is_refused(game, :launch(:drop)) == (ball == 5)
}

test "a tug is paid for by the ball and what it rips out, together" {
  // The row has 14 stitches, and the fling from its end takes 27.
  (steps, ball) = each((48, 13), (49, 10))
  game = from_first_pin(parasol(), [:pace(9), :left(steps), :make(:drop), :right(60)])
  expect game.crab.yarn.ball == ball and is_refused(game, :launch(:tug)) == (ball == 10)
}
