// A bounded search for any way through a level, which shows that some levels need their markers.
// It tries every step, move and allowed marker by the game's own rules, except that the bleach only
// moves in the sun, which can only help the crab. It goes on from a place that it has been in only
// if it now has more yarn. But in a sunlit level, wasting yarn can buy a lead, so there it keeps
// the longest lead for each size of ball.
import ./game { Command, Game }
import ./level { Level }
import ./markers { level_named }
import ./point { Way }
import ./reef { Spot }
import ./yarn { buckled_ledge }

// A search that gets to this many fails its test, so none stops short.
const most_positions = 500_000

const unmarked: List<Command> = [
  :walk(:left), :walk(:right), :launch(:hook), :launch(:drop), :launch(:tug),
]

// `rows` has the ledge of each finished row in order, and `in_hand` a row's way and its pull.
data Place {
  spot: Spot,
  facing: Way,
  rows: List<Int>,
  leans: List<Int>,
  in_hand: (Way, Way?)?,
  spare_markers: Int,
}

fn place_of(game: Game) -> Place {
  yarn = game.crab.yarn
  Place {
    spot: game.crab.spot,
    facing: game.crab.facing,
    rows: yarn.strand.filter_map(buckled_ledge),
    leans: List.filled_by(game.level.ledges.size, ledge => yarn.lean_of(ledge)),
    in_hand: yarn.working_row().map(row => (row.way, row.pull())),
    spare_markers: yarn.spare_markers,
  }
}

// Whether it finds the cool water, using only markers that pull in these ways.
fn can_finish(name: Str, pulls: [Way]) -> Bool {
  var seen = Map<(Place, Int), Int>(), waiting = Deque<Game>()
  level = level_named(name)
  is_sunlit = not level.sunbeams.is_empty()
  waiting.push_back(Game(Level { ..level, bleach_speed: 0 }))
  for _ in 0..most_positions {
    game = waiting.pop_front() else return false
    may_mark = game.crab.next_pull(game.reef) is some(pull) and pulls.has(pull)
    for command in if may_mark { unmarked + [Command.mark] } else { unmarked } {
      var next = copy game
      next.beat(command)
      while next.crab.flight is not none and next.outcome is none { next.beat(:rest) }
      if next.outcome == :cooled { return true }
      if next.outcome is not none { continue }
      ball = next.crab.yarn.ball
      (size, score) = if is_sunlit { (ball, next.lead()) } else { (0, ball) }
      edit best = seen.get_or_insert((place_of(next), size), -1)
      if score <= best { continue }
      best = score
      waiting.push_back(next)
    }
  }

  panic("the search was cut short")
}

test "the search finds unmarked ways by a hook, a tug, a long lead and a roof" {
  set_time_limit(300s)
  expect can_finish(each("Casting On", "Frogging", "Buying Time", "Parasol"), [])
}

test "the search finds no way through a markers' level without them" {
  set_time_limit(300s)
  expect not can_finish(each("Place Marker", "Lean-To", "Zigzag"), [])
}

test "the search only gets through Zigzag with markers that pull both ways" {
  set_time_limit(300s)
  pulls: List<Way> = each([Way.left], [Way.right], [Way.left, Way.right])
  expect can_finish("Zigzag", pulls) == (pulls.size == 2)
}
