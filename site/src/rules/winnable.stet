// The proof that every level can be finished. It's apart from the levels because it's slow to
// build, and the page has no need of it.
import ./level { Level }
import ./levels
import ./route

// The compiler works this out, by playing each level's route through the game's own rules.
const routes_finish: Bool = levels.all.all(route_finishes)
const tight_routes_finish: Bool = levels.all.all(tight_route_finishes)

fn route_finishes(level: Level) -> Bool {
  game = route.played(level)
  game.outcome == :cooled and game.has_pearl and game.crab.yarn.ball > 0
}

fn tight_route_finishes(level: Level) -> Bool {
  game = route.played(level, is_tight: true)
  game.is_tight and game.outcome == :cooled and game.has_pearl
}

pub proof fn every_level_can_be_finished_with_its_yarn() { claim routes_finish }
pub proof fn every_level_can_be_finished_on_a_tight_ball() { claim tight_routes_finish }
