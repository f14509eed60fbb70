// Tries that have been played by the rules alone, for any test to start from.
import ../rules/game { Command, Game }
import ../rules/level { Leg, Level }
import ../rules/route

// The same level, with these legs as its route on either ball.
pub fn rerouted(level: Level, legs: [Leg]) -> Level {
  Level { ..level, route: legs, tight_route: none }
}

// A new try at a level, after these legs.
pub fn played(level: Level, legs: [Leg], is_tight: Bool = false) -> Game {
  route.played(rerouted(level, legs), is_tight: is_tight)
}

// The walk from a level's start to the first ledge that takes rows.
pub fn to_first_pin(level: Level) -> Leg { :right(Int(level.ledges[0].span) - level.head_start) }

pub fn from_first_pin(level: Level, legs: [Leg]) -> Game {
  played(level, [to_first_pin(level)] + legs)
}

// Whether a command does no more than standing still would.
pub fn is_refused(game: Game, command: Command) -> Bool {
  var tried = copy game, rested = copy game
  tried.beat(command)
  rested.beat(:rest)
  tried == rested
}
