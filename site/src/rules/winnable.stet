// The proof that every level can be finished. It's apart from the levels because it's slow to
// build, and the page has no need of it.
import ./level { Level }
import ./levels
import ./route

// The compiler works this out, by playing each level's route through the game's own rules.
const routes_finish: Bool = levels.all.all(level => route_finishes(level, false))
const tight_routes_finish: Bool = levels.all.all(level => route_finishes(level, true))

// A usual ball has to have yarn left over. A tight one may be cut to the very stitch, as Place
// Marker's is.
fn route_finishes(level: Level, is_tight: Bool) -> Bool {
  game = route.played(level, is_tight: is_tight)
  has_enough = is_tight or game.crab.yarn.ball > 0
  game.is_tight == is_tight and game.outcome == :cooled and game.has_pearl and has_enough
}

pub proof fn every_level_can_be_finished_with_its_yarn() { claim routes_finish }
pub proof fn every_level_can_be_finished_on_a_tight_ball() { claim tight_routes_finish }
