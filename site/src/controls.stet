// Turns presses and releases, which come at any time, into one command for each beat.
import ./rules/game { Command }

// Any more, and the crab would go on acting well after the player had stopped.
const most_waiting = 3

// A tap is a press of left or right that's no longer than this, in milliseconds, and takes one
// step. That's the 150 that players are promised, and a little for a release that's heard late.
const longest_tap = 160.0

// These go by where a key is, so the letters work on any layout.
pub table command_for_key(code: Str) -> Command? {
  "ArrowLeft" or "KeyA"  => :walk(:left)
  "ArrowRight" or "KeyD" => :walk(:right)
  "ArrowUp" or "KeyW"    => :launch(:hook)
  "ArrowDown" or "KeyS"  => :launch(:drop)
  "Space"                => :launch(:tug)
  "KeyE"                 => :mark
  else                   => none
}

// The source is the key or finger that's down. Times are in milliseconds.
data Hold { source: Text, command: Command, since: F64 }

// Each press, short or long, is `waiting` until it has had its first turn.
pub type Controls { held: List<Hold> = [], waiting: List<Command> = [] }

pub fn Controls.new() -> Controls { Controls {} }

// A press counts once even if it's released before the next beat.
pub fn Controls.press(edit self, source: Str, command: Command, now: F64) {
  @release(source)
  if @waiting.size < most_waiting { @waiting.push(command) }

  // A tug undoes too much to be left waiting for its chance, and a marker is meant for one stitch.
  if command is not :launch(:tug) | :mark { @held.push(Hold { source, command, since: now }) }
}

pub fn Controls.release(edit self, source: Str) { @held.retain(hold => hold.source != source) }

// Ignores whatever is holding this command down, until it's pressed again.
pub fn Controls.let_go(edit self, command: Command) {
  @held.retain(hold => hold.command != command)
}

// `allowed` has the moves that the crab could make now, and the marker if it could clip one on. A
// held hook or drop waits until it's allowed, and then happens once.
pub fn Controls.next(edit self, allowed: [Command], now: F64) -> Command {
  // A press's first step is taken as soon as its turn comes.
  claim if old @waiting.first() is some(:walk(way)) { result == :walk(way) }

  // A step is either a press's first, or comes from a key that's been down for more than 150 ms.
  claim if result is :walk(_) {
    old @waiting.has(result)
      or any hold in old @held { hold.command == result and now - hold.since > 150.0 }
  }

  // A refused press takes no beat. A move is judged at once, but a marker only after the steps that
  // were pressed before it.
  @waiting.retain(pressed => pressed == :mark or can_happen(pressed, allowed))
  while @waiting.first() is some(first) and not can_happen(first, allowed) { @waiting.remove(0) }
  command = if @waiting.is_empty() { @held_command(allowed, now) } else { @waiting.remove(0) }
  if command is :launch(_) { @let_go(command) }
  command
}

// The latest direction wins, but takes no more steps while it may still turn out to be a tap.
fn Controls.held_command(self, allowed: [Command], now: F64) -> Command {
  ready = @held.filter(hold => can_happen(hold.command, allowed))
  if ready.first_where(hold => hold.command is :launch(_)) is some(hold) { return hold.command }
  latest = ready.last() else return :rest
  if now - latest.since > longest_tap { latest.command } else { :rest }
}

fn can_happen(command: Command, allowed: [Command]) -> Bool {
  command is :rest | :walk(_) or allowed.has(command)
}
