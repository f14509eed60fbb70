// The crab and what it can do. It knows nothing of time or the bleach, so the folds that it makes
// depend only on the steps that it takes and the stitches that it marks.
import ./flight { Flight, Move }
import ./point { Point, Way }
import ./reef { Fold, Reef, Spot }
import ./yarn { Link, Row, Yarn, stitches_in }

// While it's in flight, `spot` is where it took off, and `flown` is how far along the path it is.
pub type Crab {
  pub readonly yarn: Yarn,
  pub readonly spot: Spot = Spot { ledge: 0, at: 0 },
  pub readonly facing: Way = :right,
  pub readonly flight: Flight? = none,
  pub readonly flown: Int = 0,
}
  // A crab that has hooked or dropped always has some way still to go, and a ledge at the end of
  // it.
  claim if @flight is some(under_way) and under_way.move != :tug {
    under_way.landing is not none and 0 <= @flown < under_way.path.size - 1
  }
  // However a flight began, the ball has a stitch for each one that's still to go.
  claim if @flight is some(under_way) { under_way.cost() - @flown <= @yarn.ball }

// A crab starts at the left end of the first ledge.
pub fn Crab.new(yarn_length: Size) -> Crab {
  claim result.yarn.length == yarn_length

  Crab { yarn: Yarn(yarn_length) }
}

pub fn Crab.position(self, reef: Reef) -> Point {
  if @flight is some(under_way) { under_way.path[@flown] } else { reef.point(@yarn, @spot) }
}

// The fold that the row in hand will make, or that a new row would make where the crab stands.
pub fn Crab.hint(self, reef: Reef) -> Fold? {
  // A row in hand has its hint from its first stitch to its last, however many rows lie under it.
  // That leans as the ledge does, and a notch further if the row has a marker.
  claim if @flight is none and @yarn.working_row() is some(row) {
    result == Fold {
      ledge: row.ledge,
      rows: row.number,
      lean: @yarn.lean_of(row.ledge) + (row.pull()?.step else 0),
    }
  } else if @flight is none and reef.is_fabric(@spot.ledge) {
    result == Fold {
      ledge: @spot.ledge,
      rows: @yarn.rows_on(@spot.ledge) + 1,
      lean: @yarn.lean_of(@spot.ledge),
    }
  } else {
    result is none
  }

  if @flight is not none { return none }
  if @yarn.working_row() is some(row) { return @next_fold(row.ledge, row.pull()) }
  if reef.is_fabric(@spot.ledge) { @next_fold(@spot.ledge, none) } else { none }
}

fn Crab.next_fold(self, ledge: Int, pull: Way?) -> Fold {
  Fold { ledge, rows: @yarn.rows_on(ledge) + 1, lean: @yarn.lean_of(ledge) + (pull?.step else 0) }
}

// Takes a step, unless there's no more ground that way or no yarn for it.
pub fn Crab.walk(edit self, reef: Reef, way: Way) {
  claim @yarn.length == old @yarn.length

  // A step leaves each ledge as it was, or gives it the fold that was hinted at.
  claim every ledge: Int {
    fold = Fold(@yarn, ledge)
    fold == Fold(old @yarn, ledge) or old @hint(reef) == fold
  }

  // Each step makes or unpicks one stitch, so a crab with an empty ball only moves by unpicking.
  claim (@yarn.ball - old @yarn.ball).abs() == 1
    or (@spot == old @spot and identical(@yarn, old @yarn))

  // A step that's taken goes one spot along, or else to the ledge's end.
  claim if @yarn.ball != old @yarn.ball {
    reef.step_start(old @yarn, old @spot, way) is some(start)
      and @spot.ledge == start.ledge
      and if start.at + way.step == reef.end(old @yarn, start.ledge, way).at {
        @spot == reef.end(@yarn, start.ledge, way)
      } else {
        @spot.at == start.at + way.step
      }
  }

  // A step off a pin begins the ledge's next row.
  claim if old @flight is none and reef.step_start(old @yarn, old @spot, way) is some(start) {
    is_pin =
      reef.is_fabric(start.ledge) and start == reef.end(old @yarn, start.ledge, way.opposite())
    if is_pin and old @yarn.ball > 0 {
      @yarn.working_row() is some(row)
        and (row.ledge, row.way, row.made) == (start.ledge, way, 1)
        and row.marker is none
        and row.number == (old @yarn).rows_on(start.ledge) + 1
        and row.stitches == reef.steps(old @yarn, start.ledge)
    }
  }

  // Between the pins, a step adds a stitch to the row in hand, or takes one back. A marker stays on
  // for just as long as its stitch does.
  claim if old @flight is none
      and not old @is_at_an_end(reef)
      and old @yarn.working_row() is some(row)
      and (way != row.way or old @yarn.ball > 0) {
    made = row.made + if way == row.way { 1 } else { -1 }
    @yarn.ball == old @yarn.ball + row.made - made
      and if 0 < made < row.stitches {
        @yarn.working_row() is some(next)
          and (next.ledge, next.number, next.way, next.stitches)
            == (row.ledge, row.number, row.way, row.stitches)
          and next.made == made
          and next.marker == if row.marker == made + 1 { none } else { row.marker }
      }
  }

  // Walking never takes the crab off the ground.
  claim identical(@flight, old @flight)

  if @flight is not none { return }
  @facing = way
  from = reef.step_start(@yarn, @spot, way) else return
  to = Spot { ledge: from.ledge, at: from.at + way.step }
  reaches_end = to == reef.end(@yarn, to.ledge, way)
  if not work_step(edit @yarn, reef, from, to, way) { return }

  // A finished row makes the ledge more steps long, so its end has to be looked up again.
  @spot = if reaches_end { reef.end(@yarn, to.ledge, way) } else { to }
}

// Makes or unpicks the one stitch that goes with a step. Returns false if the ball is empty.
fn work_step(edit yarn: Yarn, reef: Reef, from: Spot, to: Spot, way: Way) -> Bool {
  link = Link { from: reef.point(yarn, from), to: reef.point(yarn, to) }
  leaves_pin = reef.is_fabric(from.ledge) and from == reef.end(yarn, from.ledge, way.opposite())
  if leaves_pin and yarn.ball > 0 {
    yarn.begin_row(from.ledge, reef.ledges[from.ledge].span, way)
  } else if retraces(yarn, link, way) {
    yarn.unpick()
  } else if yarn.ball == 0 {
    return false
  } else if yarn.working_row() is none {
    yarn.chain(link)
  } else {
    yarn.crochet()
  }

  true
}

// Whether a step goes back over the last stitch.
fn retraces(yarn: Yarn, link: Link, way: Way) -> Bool {
  if yarn.working_row() is some(row) { return row.way != way }
  yarn.strand.last() is some(:chain(last)) and last == Link { from: link.to, to: link.from }
}

// The way that a marker would pull if the crab clipped one on now, unless it would be refused.
pub fn Crab.next_pull(self, reef: Reef) -> Way? {
  // A marker is refused in just these cases, and otherwise pulls toward the nearer pin.
  spec is_off_pins = @spot.at != 0 and @spot.at != reef.steps(@yarn, @spot.ledge)
  claim if @flight is none
      and is_off_pins
      and @yarn.spare_markers > 0
      and @yarn.working_row() is some(row)
      and row.marker is none
      and 2 * row.made != row.stitches {
    result == if 2 * row.made > row.stitches { row.way } else { row.way.opposite() }
  } else {
    result is none
  }

  if @flight is none and not @is_at_an_end(reef) { @yarn.next_pull() } else { none }
}

// On fabric, the ends are the pins.
pub fn Crab.is_at_an_end(self, reef: Reef) -> Bool {
  @spot.at == 0 or @spot.at == reef.steps(@yarn, @spot.ledge)
}

pub fn Crab.mark(edit self, reef: Reef) {
  // It neither moves nor turns the crab, costs no yarn, and leaves the ground as it was.
  claim (@spot, @facing) == old (@spot, @facing) and identical(@flight, old @flight)
  claim @yarn.length == old @yarn.length and @yarn.ball == old @yarn.ball
  claim every ledge: Int { Fold(@yarn, ledge) == Fold(old @yarn, ledge) }

  // The marker goes on the latest stitch of the row in hand.
  claim if old @next_pull(reef) is not none {
    old @yarn.working_row() is some(row)
      and @yarn.working_row() is some(marked)
      and marked.marker == row.made
      and Row { ..marked, marker: none } == row
  }

  // The hint leans a notch at once, the way that was promised. A refusal changes nothing.
  claim if old @next_pull(reef) is some(way) {
    @yarn.spare_markers == old @yarn.spare_markers - 1
      and old @hint(reef) is some(before)
      and @hint(reef) == Fold { ..before, lean: before.lean + way.step }
  } else {
    identical(self, old self)
  }

  if @next_pull(reef) is not none { @yarn.mark() }
}

// Where a move would take the crab from here, whether or not it has the yarn for that.
pub fn Crab.plan(self, reef: Reef, move: Move) -> Flight? {
  // Only a tug can miss the reef.
  claim if result is some(planned) and planned.landing is none { move == :tug }
  claim if result is some(planned) { planned.move == move and @flight is none }

  // A tug needs the crab to be standing on the ledge that has the latest row.
  claim if @flight is none {
    (move != :tug or (result is not none) == @yarn.has_latest_row_on(@spot.ledge))
      and (move != :hook or identical(result, flight.hook(reef, @yarn, @spot)))
      and (move != :drop or identical(result, flight.drop(reef, @yarn, @spot)))
  }

  if @flight is not none { return none }
  match move {
    :tug => flight.tug(reef, @yarn, @spot, @facing)
    :hook => flight.hook(reef, @yarn, @spot)
    :drop => flight.drop(reef, @yarn, @spot)
  }
}

// What a tug rips out winds back onto the ball in time to pay for its fling.
pub fn Crab.can_pay_for(self, planned: Flight) -> Bool {
  // Exactly enough is enough.
  spec start = if planned.move == :tug { @yarn.latest_rows_start(@spot.ledge) } else { none }
  spec regained = @yarn.strand[(start else @yarn.strand.size)..].sum(stitches_in)
  claim result == (planned.cost() <= @yarn.ball + regained)

  if planned.move != :tug { return planned.cost() <= @yarn.ball }
  var ripped = copy @yarn
  ripped.rip(@spot.ledge)
  planned.cost() <= ripped.ball
}

pub fn Crab.can_make(self, reef: Reef, move: Move) -> Bool {
  @plan(reef, move) is some(planned) and @can_pay_for(planned)
}

pub fn Crab.launch(edit self, reef: Reef, move: Move) {
  claim @yarn.length == old @yarn.length

  // A tug rips all of the latest rows out of the ledge underfoot. No other move touches the yarn.
  claim if move == :tug and old @can_make(reef, move) {
    @yarn.rows_on(old @spot.ledge) < old @yarn.rows_on(@spot.ledge)
      and not @yarn.has_latest_row_on(old @spot.ledge)
  } else {
    identical(@yarn, old @yarn)
  }

  claim every ledge: Int {
    ledge == old @spot.ledge or @yarn.rows_on(ledge) == (old @yarn).rows_on(ledge)
  }

  // The crab takes the flight that was planned if it can pay for it all. Otherwise nothing happens.
  claim if old @plan(reef, move) is some(planned) and (old self).can_pay_for(planned) {
    identical(@flight, some(planned)) and @flown == 0
  } else {
    identical(self, old self)
  }

  planned = @plan(reef, move) else return
  if not @can_pay_for(planned) { return }
  if move == :tug { @yarn.rip(@spot.ledge) }
  @flight = planned
  @flown = 0
}

// Carries a flight on to the next dot of its path.
pub fn Crab.fly(edit self) {
  claim @yarn.length == old @yarn.length
  claim every ledge: Int { Fold(@yarn, ledge) == Fold(old @yarn, ledge) }

  // Each dot takes a stitch off the ball, however far off it is. So a hook always costs two,
  // though it can reach nearly three stitches' length.
  claim old @flown <= @flown <= old @flown + 1
  claim @yarn.ball == old @yarn.ball - (@flown - old @flown)

  // No part of the path is skipped, so a flight that's over has been paid for in full.
  claim if old @flight is some(planned) {
    identical(@flight, old @flight) or (@flight is none and @flown == planned.path.size - 1)
  }

  under_way = @flight else return
  to = under_way.path.get(@flown + 1) else return
  @yarn.chain(Link { from: under_way.path[@flown], to })
  @flown += 1
  if @flown == under_way.path.size - 1 and under_way.landing is some(landing) {
    @spot = landing
    @flight = none
  }
}

pub fn Crab.has_sunk(self) -> Bool {
  @flight is some(under_way) and @flown == under_way.path.size - 1
}

pub fn Crab.can_unpick(self, reef: Reef) -> Bool {
  Way.all.any(way => @after_step(reef, way).yarn.ball > @yarn.ball)
}

// Turning round is a step the other way, which turns the crab even if it can't be taken.
pub fn Crab.can_turn_and_tug(self, reef: Reef) -> Bool {
  @after_step(reef, @facing.opposite()).can_make(reef, :tug)
}

fn Crab.after_step(self, reef: Reef, way: Way) -> Crab {
  var trial = copy self
  trial.walk(reef, way)
  trial
}

// Whether the crab is on the ground with an empty ball, and has no way to get any yarn back.
pub fn Crab.is_stranded(self, reef: Reef) -> Bool {
  if @flight is not none or @yarn.ball > 0 { return false }
  not (@can_unpick(reef) or @can_make(reef, :tug) or @can_turn_and_tug(reef))
}
