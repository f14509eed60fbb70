// The levels, in the order that they're played.
import ./ledge { Ledge, Pattern }
import ./level { Level }
import ./point { Point, Way }
import ./route

pub const all: List<Level> = [casting_on()]

// The build plays each level's route through the game's own rules to work this out.
const routes_finish: Bool = all.all(route_finishes)

fn route_finishes(level: Level) -> Bool {
  game = route.played(level, route.commands(level))
  game.outcome == :cooled and game.has_pearl
}

pub proof fn every_level_can_be_finished_with_its_yarn() { claim routes_finish }

fn rock(x: F64, y: F64, span: u8) -> Ledge { Ledge { left: Point(x, y), span, ground: :rock } }

fn fabric(x: F64, y: F64, span: u8, pattern: Pattern, lean: Way = :right) -> Ledge {
  Ledge { left: Point(x, y), span, ground: :fabric(pattern, lean) }
}

fn casting_on() -> Level {
  Level {
    name: "Casting On",
    tip: "Pace from pin to pin until the floor humps up. Then walk to the top, and hook the shelf.",
    yarn: 220,
    bleach_speed: 1,
    head_start: 20,
    ledges: [rock(0, 560, 28), fabric(448, 560, 14, :hump), rock(560, 370, 26)],
    pearl: Point(470, 430),
    cool_water: Point(920, 334),
    route: [:right(8), :pace(4), :right(17), :make(:hook), :right(21)],
  }
}
