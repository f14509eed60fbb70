// A bounded search for any way through a level, which shows that some levels need their markers,
// and that two can't spare more yarn than they do. It tries every step, move and allowed marker by
// the game's own rules, except that the bleach only moves in the sun, which can only help the crab.
// It goes on from a place that it has been in only if it now has more yarn. But in a sunlit level,
// wasting yarn can buy a lead, so there it keeps the longest lead for each size of ball.
import ./game { Command, Game }
import ./level { Level }
import ./levels
import ./point { Way }
import ./reef { Spot }
import ./yarn { buckled_ledge }

// A search that gets to this many fails its test, so none stops short.
const most_positions = 500_000

const unmarked: List<Command> = [
  :walk(:left), :walk(:right), :launch(:hook), :launch(:drop), :launch(:tug),
]

// `rows` has the ledge of each finished row in order, and `in_hand` a row's way and its pull.
data Place {
  spot: Spot,
  facing: Way,
  rows: List<Int>,
  leans: List<Int>,
  in_hand: (Way, Way?)?,
  spare_markers: Int,
  lacks_pearl: Bool,
}

fn place_of(game: Game, lacks_pearl: Bool) -> Place {
  yarn = game.crab.yarn
  Place {
    spot: game.crab.spot,
    facing: game.crab.facing,
    rows: yarn.strand.filter_map(buckled_ledge),
    leans: List.filled_by(game.level.ledges.size, ledge => yarn.lean_of(ledge)),
    in_hand: yarn.working_row().map(row => (row.way, row.pull())),
    spare_markers: yarn.spare_markers,
    lacks_pearl,
  }
}

// Whether it finds the cool water, using only markers that pull in these ways.
fn can_finish(level: Level, pulls: [Way], needs_pearl: Bool = false) -> Bool {
  var seen = Map<(Place, Int), Int>(), waiting = Deque<Game>()
  is_sunlit = not level.sunbeams.is_empty()
  waiting.push_back(Game(Level { ..level, bleach_speed: 0 }))
  for _ in 0..most_positions {
    game = waiting.pop_front() else return false
    may_mark = game.crab.next_pull(game.reef) is some(pull) and pulls.has(pull)
    for command in if may_mark { unmarked + [Command.mark] } else { unmarked } {
      var next = copy game
      next.beat(command)
      while next.crab.flight is not none and next.outcome is none { next.beat(:rest) }
      lacks_pearl = needs_pearl and not next.has_pearl
      if next.outcome == :cooled and not lacks_pearl { return true }
      if next.outcome is not none { continue }
      ball = next.crab.yarn.ball
      (size, score) = if is_sunlit { (ball, next.lead()) } else { (0, ball) }
      edit best = seen.get_or_insert((place_of(next, lacks_pearl), size), -1)
      if score <= best { continue }
      best = score
      waiting.push_back(next)
    }
  }

  panic("the search was cut short")
}

test "the search finds unmarked ways by a hook, a tug, a long lead and a roof" {
  set_time_limit(300s)
  level = each(levels.casting_on(), levels.frogging(), levels.buying_time(), levels.parasol())
  expect can_finish(level, [])
}

test "the search finds no way through a markers' level without them" {
  set_time_limit(300s)
  expect not can_finish(each(levels.place_marker(), levels.lean_to(), levels.zigzag()), [])
}

test "the search only gets through Zigzag with markers that pull both ways" {
  set_time_limit(300s)
  pulls: List<Way> = each([Way.left], [Way.right], [Way.left, Way.right])
  expect can_finish(levels.zigzag(), pulls) == (pulls.size == 2)
}

test "a tight ball is spared the full cut only where one stitch fewer leaves no way with the pearl" {
  set_time_limit(300s)
  level = each(levels.all.filter(listed => listed.tight_cut < 30))
  fewer = each(0, 1)
  yarn = level.yarn_for(true) - fewer
  expect can_finish(Level { ..level, yarn }, Way.all, needs_pearl: true) == (fewer == 0)
}

test "with 30 fewer stitches, Place Marker can be finished without its pearl, and Zigzag can't" {
  set_time_limit(300s)
  expect can_finish(Level { ..levels.place_marker(), yarn: 170 }, Way.all)
  expect not can_finish(Level { ..levels.zigzag(), yarn: 190 }, Way.all)
}
