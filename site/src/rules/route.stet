// Turns a level's route into the commands that a player would give, one for each beat.
import ./game { Command, Game }
import ./level { Leg, Level }
import ./point { Way }

pub fn commands(start: Game) -> List<Command> {
  require start.beats == 0

  var recording = Recording { game: start }
  for leg in start.level.route_for(start.is_tight) { recording.follow(leg) }
  recording.commands
}

// The game after the route's commands, from a fresh start and by the same rules as anyone's.
pub fn played(level: Level, is_tight: Bool = false) -> Game {
  var game = Game(level, is_tight: is_tight)
  for command in commands(game) { game.beat(command) }
  game
}

type Recording { game: Game, commands: List<Command> = [] }
  // The page looks up each command by the game's clock.
  claim @commands.size == @game.beats

fn Recording.follow(edit self, leg: Leg) {
  match leg {
    :left(steps) => @give(:walk(:left), steps)
    :right(steps) => @give(:walk(:right), steps)
    :wait(beats) => @give(:rest, beats)
    :mark => @give(:mark, 1)
    :pace(rows) => for _ in 0..rows { @cross() }
    :make(move) => {
      @give(:launch(move), 1)
      while @game.crab.flight is not none and @game.outcome is none { @give(:rest, 1) }
    }
  }
}

// Makes one pass along the fabric whose pin the crab is at.
fn Recording.cross(edit self) {
  for way in Way.all {
    (crab, reef) = (@game.crab, @game.reef)
    start = reef.step_start(crab.yarn, crab.spot, way) else continue
    if not reef.is_fabric(start.ledge) { continue }
    @give(:walk(way), reef.steps(crab.yarn, start.ledge))
    return
  }
}

fn Recording.give(edit self, command: Command, times: Int) {
  for _ in 0..times {
    @game.beat(command)

    // No time passes before the first move, or once the try has ended.
    if @game.beats > @commands.size { @commands.push(command) }
  }
}
