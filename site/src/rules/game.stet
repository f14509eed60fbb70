// One try at a level: the crab, the bleach that follows it, and how the try ends. Time goes in
// beats, and the crab can do one thing on each.
import ./crab { Crab }
import ./flight { Flight, Move }
import ./hazards { sting_radius }
import ./level { Level }
import ./point { Point, Way }
import ./reef { Fold, Reef }
import ./same_steps { after_command, after_flying }

part beat_claims

pub const beats_per_second = 12
pub const cool_water_radius = 44.0
const pearl_reach = 36.0

pub type Command = rest | walk(Way) | launch(Move) | mark
pub type Outcome = cooled | bleached | sunk | stung | stranded

// Whether the crab would come through a move. One that the ball can't pay for is refused.
pub type Verdict = safe | unsafe | refused

pub data Plan { flight: Flight, verdict: Verdict }

pub type Game {
  pub readonly level: Frozen<Level>,
  pub readonly is_tight: Bool,
  pub readonly reef: Frozen<Reef>,
  pub readonly crab: Crab,
  pub readonly beats: Int = 0,
  pub readonly outcome: Outcome? = none,
  pub readonly has_pearl: Bool = false,
  // How far up the strand the bleach is, in stitches times `beats_per_second`.
  bleach: Int = 0,
}
  // The length that the reef and the ball add up to is the one that the level provides.
  claim @crab.yarn.length == @level.yarn_for(@is_tight)
  // The bleach is always somewhere on the strand.
  claim 0 <= @bleach <= (@crab.yarn.length - @crab.yarn.ball) * beats_per_second
  // The bleach doesn't end a try while there's a bright stitch left.
  claim if @outcome == :bleached { @bleach == @crab.yarn.in_reef() * beats_per_second }
  // Only a tug can sink the crab.
  claim if @outcome == :sunk { @crab.flight?.move == :tug }
  // The clock is running by the time that the crab leaves the ground.
  claim @beats > 0 or (@beats == 0 and @crab.flight is none)

pub fn Game.new(level: Level, is_tight: Bool = false) -> Game {
  // A try starts with nothing won, so a route has to earn the pearl and the cool water.
  claim result.outcome is none and not result.has_pearl
  claim result.beats == 0 and result.bleach == 0

  // It has the level's whole yarn, unless a tight ball was asked for.
  claim result.is_tight == is_tight and result.crab.yarn.length == level.yarn_for(is_tight)

  // It's played on the level as given, with all of its hazards.
  claim identical(result.level, Frozen.of(level)) and identical(result.reef.ledges, level.ledges)

  reef = Reef(level.ledges, level.yarn)
  var crab = Crab(level.yarn_for(is_tight))
  for _ in 0..level.head_start { crab.walk(reef, :right) }
  Game { level: Frozen.of(level), is_tight, reef: Frozen.of(reef), crab }
}

pub fn Game.position(self) -> Point { @crab.position(@reef) }

// How many stitches are white, counting from the start of the strand.
pub fn Game.bleached(self) -> Int { @bleach / beats_per_second }

// How many bright stitches lie between the bleach and the crab.
pub fn Game.lead(self) -> Int {
  claim result >= 0 and @bleached() + result + @crab.yarn.ball == @level.yarn_for(@is_tight)

  @crab.yarn.in_reef() - @bleached()
}

// The heat of the sunbeam that's on the crab. Stitches underfoot keep it cool, as does any roof.
pub fn Game.sun_heat(self) -> Size? {
  if @crab.flight is none and @reef.is_fabric(@crab.spot.ledge) { return none }
  here = @position()
  beam = try @level.sunbeams.first_where(light => light.left <= here.x <= light.right)
  if here.y > @reef.skyline(@crab.yarn, here.x) + 1.0 { none } else { beam.heat }
}

fn Game.bleach_speed(self) -> Size {
  claim result == @level.bleach_speed or any beam in @level.sunbeams { result == beam.heat }

  @sun_heat() else @level.bleach_speed
}

// Whether the bleach would catch a crab that stood still for four seconds.
pub fn Game.is_close_call(self) -> Bool { @beats > 0 and @lead() <= 4 * @bleach_speed() }

// Does the command, carries on any flight, moves the bleach, and sees whether the try has ended.
// The longer of its claims are spelled out in beat_claims.stet, in the same order.
pub fn Game.beat(edit self, command: Command) {
  // The try keeps its level, the ball that it began with, and any pearl that has been taken.
  claim identical(@level, old @level) and identical(@reef, old @reef)
  claim @is_tight == old @is_tight and @crab.yarn.length == old @crab.yarn.length
  claim @has_pearl or not old @has_pearl
  claim clock_misses_no_beat(old self, command, self)

  // The crab does as it's told. Time alone changes nothing about one that's on the ground.
  claim crab_does_as_told(old self, command, self)
  claim if command == :rest and old @crab.flight is none { identical(@crab, old @crab) }
  claim empty_ball_gets_nowhere(old self, command, self)

  // The folds come only from the crab's commands.
  claim folds_follow_the_command(old self, command, self)
  claim new_fold_was_hinted_at(old self, self)
  claim only_a_tug_takes_rows(old self, command, self)

  // The bleach creeps along the strand. Nothing but a tug sets it back and lets the try go on.
  claim stitches_keep_their_places(old self, command, self)
  claim bleach_creeps_at_its_speed(old self, command, self)
  claim tugs(old self, command) or @bleach >= old @bleach or @outcome is not none

  // The endings. No try goes on once the bleach has reached the crab, or changes once it has ended.
  claim cooled_just_at_the_water(old self, self)
  claim stung_just_at_a_stinger(old self, self)
  claim stranded_crab_ends_the_try(old self, self)
  claim if @outcome is none and @beats > 0 { @lead() > 0 }
  claim if old @outcome is not none { identical(self, old self) }

  // The bleach waits for the crab's first move, so there's time to look at the level.
  if @outcome is not none or (@beats == 0 and command == :rest) { return }
  @beats += 1
  match command {
    :rest => {}
    :walk(way) => @crab.walk(@reef, way)
    :launch(move) => @crab.launch(@reef, move)
    :mark => @crab.mark(@reef)
  }

  prove identical(@crab, after_command(old @crab, old @reef, command))
  prove every i in 0..min(old @crab.yarn.strand.size, @crab.yarn.strand.size) - 1 {
    identical(@crab.yarn.strand.get(i), (old @crab).yarn.strand.get(i))
  }

  // Ripping out white stitches shakes them clean, but leaves the bleach on the crab's heels.
  @bleach = min(@bleach, @crab.yarn.in_reef() * beats_per_second)
  @travel()
  if @outcome is none { @creep() }
  if @outcome is none and @crab.is_stranded(@reef) { @outcome = :stranded }
}

pub fn Game.plans(self) -> List<Plan> {
  if @outcome is not none { return [] }
  flights = Move.all.filter_map(move => @crab.plan(@reef, move))
  flights.map(planned => Plan { flight: planned, verdict: @verdict_on(planned) })
}

fn Game.verdict_on(self, planned: Flight) -> Verdict {
  if not @crab.can_pay_for(planned) { return :refused }
  if @survives(planned.move) { :safe } else { :unsafe }
}

// Whether a move on the next beat would finish the level, or leave the crab in play after it has
// landed and stood still for a second. That's found by trying it.
fn Game.survives(self, move: Move) -> Bool {
  var trial = copy self
  trial.beat(:launch(move))
  while trial.crab.flight is not none and trial.outcome is none { trial.beat(:rest) }
  for _ in 0..beats_per_second { trial.beat(:rest) }
  trial.outcome is none or trial.outcome == :cooled
}

// A flight goes a stitch at a time, so that the crab can't pass through anything untouched.
fn Game.travel(edit self) {
  proved require @outcome is none

  for stitches in 0..(@crab.flight?.move.pace else 1) {
    invariant @outcome is none and identical(@crab, after_flying(old @crab, stitches))

    @crab.fly()
    if @position().distance_to(@level.pearl) < pearl_reach { @has_pearl = true }
    @outcome = @touched()
    if @outcome is not none { return }
  }
}

fn Game.touched(self) -> Outcome? {
  if @position().distance_to(@level.cool_water) < cool_water_radius { return :cooled }
  if @is_at_a_stinger() { return :stung }
  if @crab.has_sunk() { :sunk } else { none }
}

fn Game.is_at_a_stinger(self) -> Bool {
  stingers = @level.urchins + @level.jellyfish.map(jelly => jelly.position(F64(@beats)))
  stingers.any(stinger => stinger.distance_to(@position()) < sting_radius)
}

fn Game.creep(edit self) {
  proved require @outcome is none

  @bleach = min(@bleach + @bleach_speed(), @crab.yarn.in_reef() * beats_per_second)
  if @lead() == 0 { @outcome = :bleached }
}
