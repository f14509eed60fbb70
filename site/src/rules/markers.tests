// Markers as a player meets them, in the levels themselves.
import ../helpers/tries { from_first_pin, is_refused }
import ./game { Game }
import ./level { Leg }
import ./levels { buying_time, casting_on, over_the_top, stair_stitch }
import ./reef { Fold }

// The stitches in the reef, those on the ball, and the spare markers.
fn gauge(game: Game) -> (Int, Int, Int) {
  (game.crab.yarn.in_reef(), game.crab.yarn.ball, game.crab.yarn.spare_markers)
}

fn ground(game: Game) -> Fold { Fold(game.crab.yarn, 1) }
fn ghost(game: Game) -> Fold? { game.crab.hint(game.reef) }
fn fold(rows: Int, lean: Int) -> Fold { Fold { ledge: 1, rows, lean } }

test "a marker is refused on a pin and halfway, and then leans the ghost before the ground" {
  expect is_refused(from_first_pin(casting_on(), []), :mark)
  expect is_refused(from_first_pin(casting_on(), [:right(8)]), :mark)
  expect is_refused(from_first_pin(casting_on(), [:pace(1)]), :mark)
  before = from_first_pin(casting_on(), [:right(9)])
  marked = from_first_pin(casting_on(), [:right(9), :mark])
  expect before.crab.next_pull(before.reef) == :right and gauge(marked) == (37, 183, 2)
  expect (marked.crab.spot, marked.crab.facing) == (before.crab.spot, before.crab.facing)
  expect marked.beats == before.beats + 1
  expect ghost(marked) == fold(1, 1) and ground(marked) == fold(0, 0)
  expect is_refused(from_first_pin(casting_on(), [:right(9), :mark, :right(1)]), :mark)
  finished = from_first_pin(casting_on(), [:right(9), :mark, :right(7)])
  expect ground(finished) == fold(1, 1) and gauge(finished) == (44, 176, 2)
}

test "a marker comes back just when its own stitch is unpicked" {
  expect ghost(from_first_pin(casting_on(), [:right(3), :mark])) == fold(1, -1)
  still_on = from_first_pin(casting_on(), [:right(3), :mark, :right(2), :left(2)])
  expect gauge(still_on) == (31, 189, 2) and ghost(still_on) == fold(1, -1)
  unpicked = from_first_pin(casting_on(), [:right(3), :mark, :right(2), :left(3)])
  expect gauge(unpicked) == (30, 190, 3) and ghost(unpicked) == fold(1, 0)
}

test "three markers lean a ledge three notches, and so do the rows after them" {
  legs: List<Leg> = [
    :right(9), :mark, :right(7), :left(1), :mark, :left(18), :right(12), :mark, :right(11),
  ]
  three = from_first_pin(casting_on(), legs)
  expect ground(three) == fold(3, 3) and gauge(three) == (86, 134, 0)
  expect is_refused(from_first_pin(casting_on(), legs + [Leg.left(1)]), :mark)
  five = from_first_pin(casting_on(), legs + [Leg.pace(2)])
  expect ground(five) == fold(5, 3) and gauge(five) == (148, 72, 0)
}

test "markers that pull opposite ways cancel" {
  game = from_first_pin(casting_on(), [:right(1), :mark, :right(15), :left(1), :mark, :left(18)])
  expect ground(game) == ground(from_first_pin(casting_on(), [:pace(2)]))
    and gauge(game) == (63, 157, 1)
}

test "a marker stays behind in a row that's left unfinished, and pulls nothing" {
  game = from_first_pin(casting_on(), [:pace(5), :left(1), :mark, :left(14), :make(:hook)])
  expect game.crab.spot.ledge == 2 and gauge(game) == (165, 55, 2) and ground(game) == fold(5, 0)
}

test "a tug gives the marker back, and is as strong as it is unmarked" {
  legs: List<Leg> = [:right(3), :mark, :right(13), :make(:tug)]
  expect ground(from_first_pin(buying_time(), legs[..3])) == fold(1, -1)
  flung = from_first_pin(buying_time(), legs)
  expect gauge(flung) == (28, 372, 3) and ground(flung) == fold(0, 0)
  expect flung.crab == from_first_pin(buying_time(), [:pace(1), :make(:tug)]).crab
}

test "a tug leaves the markers that are in another ledge" {
  legs: List<Leg> = [
    :right(1), :mark, :right(13), :left(1), :mark, :left(16), :pace(3), :left(13), :make(:hook),
    :right(16), :mark, :right(13), :left(17), :make(:tug),
  ]
  expect from_first_pin(stair_stitch(), legs[..11]).crab.yarn.spare_markers == 0
  expect gauge(from_first_pin(stair_stitch(), legs[..13])) == (195, 255, 0)
  expect gauge(from_first_pin(stair_stitch(), legs)) == (184, 266, 1)
}

test "a marker is refused in flight, and on a fold with no row in hand" {
  var flying = from_first_pin(casting_on(), [:pace(5), :left(15)])
  expect not is_refused(flying, :mark)
  flying.beat(:launch(:hook))
  expect flying.crab.flight is not none and is_refused(flying, :mark)
  dropped = from_first_pin(casting_on(), [
    :pace(5), :left(15), :make(:hook), :right(2), :make(:drop), :right(1),
  ])
  expect dropped.crab.spot.ledge == 1 and is_refused(dropped, :mark)
}

test "an empty ball can still mark, and spare markers don't save a stranded crab" {
  expect gauge(from_first_pin(casting_on(), [:pace(6), :right(31), :mark])) == (220, 0, 2)
  stranded = from_first_pin(over_the_top(), [:pace(10), :right(57), :make(:drop)])
  expect stranded.outcome == :stranded and gauge(stranded) == (440, 0, 3)
}
