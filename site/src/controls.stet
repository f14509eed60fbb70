// Turns presses and releases, which come at any time, into one command for each beat.
import ./rules/flight { Move }
import ./rules/game { Command }

// Any more, and the crab would go on acting well after the player had stopped.
const most_waiting_taps = 3

// These go by where a key is, so the letters work on any layout.
pub table command_for_key(code: Str) -> Command? {
  "ArrowLeft" or "KeyA"  => :walk(:left)
  "ArrowRight" or "KeyD" => :walk(:right)
  "ArrowUp" or "KeyW"    => :launch(:hook)
  "ArrowDown" or "KeyS"  => :launch(:drop)
  "Space"                => :launch(:tug)
  "KeyE"                 => :mark
  else                   => none
}

// The source is the key or finger that's down.
data Hold { source: Text, command: Command }

pub type Controls { held: List<Hold> = [], taps: List<Command> = [] }

pub fn Controls.new() -> Controls { Controls {} }

// A press counts once even if it's released before the next beat.
pub fn Controls.press(edit self, source: Str, command: Command) {
  @release(source)
  if @taps.size < most_waiting_taps { @taps.push(command) }

  // A tug undoes too much to be left waiting for its chance, and a marker is meant for one stitch.
  if command is not :launch(:tug) | :mark { @held.push(Hold { source, command }) }
}

pub fn Controls.release(edit self, source: Str) { @held.retain(hold => hold.source != source) }

// Ignores whatever is holding this command down, until it's pressed again.
pub fn Controls.let_go(edit self, command: Command) {
  @held.retain(hold => hold.command != command)
}

// A held hook or drop waits until it's `possible`, and then happens once.
pub fn Controls.next(edit self, possible: [Move], can_mark: Bool = false) -> Command {
  @taps.retain(tap => can_happen(tap, possible))

  // A marker is judged after the steps that were tapped before it, and takes no beat if it's
  // refused.
  while not can_mark and @taps.first() == :mark { @taps.remove(0) }
  ready = @held.map(hold => hold.command).filter(held => can_happen(held, possible))
  command = if @taps.is_empty() {
    ready.first_where(held => held is :launch(_)) else ready.last() else Command.rest
  } else {
    @taps.remove(0)
  }

  if command is :launch(_) { @let_go(command) }
  command
}

fn can_happen(command: Command, possible: [Move]) -> Bool {
  if command is :launch(move) { possible.has(move) } else { true }
}
