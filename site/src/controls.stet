// Turns presses and releases, which come at any time, into one command for each beat.
import ./rules/flight { Move }
import ./rules/game { Command }

// Any more, and the crab would go on acting well after the player had stopped.
const most_waiting_taps = 3

// A press of left or right that's no longer than this, in milliseconds, is one step. That's the 150
// that players are promised, and a little for a release that's heard late.
const longest_tap = 160.0

// These go by where a key is, so the letters work on any layout.
pub table command_for_key(code: Str) -> Command? {
  "ArrowLeft" or "KeyA"  => :walk(:left)
  "ArrowRight" or "KeyD" => :walk(:right)
  "ArrowUp" or "KeyW"    => :launch(:hook)
  "ArrowDown" or "KeyS"  => :launch(:drop)
  "Space"                => :launch(:tug)
  "KeyE"                 => :mark
  else                   => none
}

// The source is the key or finger that's down. Times are in milliseconds.
data Hold { source: Text, command: Command, since: F64 }

pub type Controls { held: List<Hold> = [], taps: List<Command> = [] }

pub fn Controls.new() -> Controls { Controls {} }

// A press counts once even if it's released before the next beat.
pub fn Controls.press(edit self, source: Str, command: Command, now: F64) {
  @release(source)
  if @taps.size < most_waiting_taps { @taps.push(command) }

  // A tug undoes too much to be left waiting for its chance, and a marker is meant for one stitch.
  if command is not :launch(:tug) | :mark { @held.push(Hold { source, command, since: now }) }
}

pub fn Controls.release(edit self, source: Str) { @held.retain(hold => hold.source != source) }

// Ignores whatever is holding this command down, until it's pressed again.
pub fn Controls.let_go(edit self, command: Command) {
  @held.retain(hold => hold.command != command)
}

// A held hook or drop waits until it's `possible`, and then happens once.
pub fn Controls.next(edit self, possible: [Move], now: F64, can_mark: Bool = false) -> Command {
  // A press's first step is taken as soon as its turn comes.
  claim if old @taps.first() is some(:walk(way)) { result == :walk(way) }

  // A step is either a press's first, or comes from a key that's been down for more than 150 ms.
  claim if result is :walk(_) {
    old @taps.has(result)
      or any hold in old @held { hold.command == result and now - hold.since > 150.0 }
  }

  @taps.retain(tap => can_happen(tap, possible))

  // A marker is judged after the steps that were tapped before it, and takes no beat if it's
  // refused.
  while not can_mark and @taps.first() == :mark { @taps.remove(0) }
  command = if @taps.is_empty() { @held_command(possible, now) } else { @taps.remove(0) }
  if command is :launch(_) { @let_go(command) }
  command
}

// The latest direction wins, but takes no more steps while it may still turn out to be a tap.
fn Controls.held_command(self, possible: [Move], now: F64) -> Command {
  ready = @held.filter(hold => can_happen(hold.command, possible))
  if ready.first_where(hold => hold.command is :launch(_)) is some(hold) { return hold.command }
  latest = ready.last() else return :rest
  if now - latest.since > longest_tap { latest.command } else { :rest }
}

fn can_happen(command: Command, possible: [Move]) -> Bool {
  if command is :launch(move) { possible.has(move) } else { true }
}
