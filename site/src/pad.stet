// A line of advice, and buttons that show the keys and work by touch.
import icons { Icon }
import ./paint/hints { needs_stitches }
import ./rules/game { Command, Game, Plan }
import ./rules/point { Way }
import ./session

fn advice(game: Game) -> Text {
  if game.crab.yarn.ball > 0 { return game.level.tip }
  if game.outcome is not none { return "You're out of yarn." }
  (crab, reef) = (game.crab, game.reef)
  ways = remedies(crab.can_unpick(reef), crab.can_make(reef, :tug), crab.can_turn_and_tug(reef))
  "You're out of yarn. {ways}"
}

table remedies(can_unpick: Bool, can_tug: Bool, can_turn_and_tug: Bool) -> Str {
  true  | true  | _     => "Walk back to unpick some, tug to rip out your rows, or restart."
  true  | false | true  => "Walk back to unpick some, turn round and tug, or restart."
  true  | false | false => "Walk back to unpick some, or restart."
  false | true  | _     => "Tug to rip out your rows, or restart."
  false | false | true  => "Turn round and tug to rip out your rows, or restart."
  false | false | false => "Restart to try again."
}

pub view Pad() {
  <footer>
    <p aria-live="polite">{advice(session.game)}</p>
    <div class="pad">
      <PadButton label="Left" cap="←" command={:walk(:left)}/>
      <PadButton label="Right" cap="→" command={:walk(:right)}/>
      <PadButton label="Hook" cap="↑" command={:launch(:hook)}/>
      <PadButton label="Drop" cap="↓" command={:launch(:drop)}/>
      <PadButton label="Tug" cap="Space" command={:launch(:tug)}/>
      <PadButton label="Mark" cap="E" command={:mark}/>
    </div>
  </footer>
}

// A button's name for a screen reader, which says what the move's path or the marker's arrow shows.
fn spoken(label: Str, plan: Plan?, pull: Way?) -> Text {
  if pull is some(way) { return "{label}, pulls {way.name}" }
  shown = plan else return label
  match shown.verdict {
    :safe => "{label}, safe"
    :unsafe => "{label}, not safe"
    :refused => "{label}, {needs_stitches(shown.flight)}"
  }
}

view PadButton(label: Str, cap: Str, command: Command) {
  live plan = session.plans.first_where(shown => command == :launch(shown.flight.move))
  live is_safe = @plan?.verdict == :safe
  live is_unsafe = @plan?.verdict == :unsafe
  live pull = if command == :mark { session.pull } else { none }

  // A click that has no count came from a keyboard or a screen reader, with no press before it.
  fn click_without_pointer(event: PointerEvent) {
    if event.click_count > 0 { return }
    session.press(label, command)
    session.release(label)
  }

  // Enter clicks again and again while it's held, and one press is one attempt at a marker.
  fn mark_once_per_press(event: KeyEvent) {
    if command == :mark and event.repeat and event.key == "Enter" { event.prevent_default() }
  }

  // Listening for moves makes the button hear a release that happens outside it.
  <button
    class="plain"
    class.ready={@is_safe or @is_unsafe}
    class.unsafe={@is_unsafe}
    class.pulling={@pull is not none}
    aria-label={spoken(label, @plan, @pull)}
    on.pointerdown={if event.button == 0 { session.press(label, command) }}
    on.pointermove={}
    on.pointerup={session.release(label)}
    on.pointercancel={session.release(label)}
    on.contextmenu.prevent={}
    on.click={click_without_pointer(event)}
    on.keydown={mark_once_per_press(event)}
  >
    <b>{cap}</b>
    {label}
    if @is_safe { <Icon class="tick" name={icons.check}/> }
    if @is_unsafe { <Icon class="cross" name={icons.x}/> }
    if @pull == :left { <Icon class="left" name={icons.arrow_left}/> }
    if @pull == :right { <Icon class="right" name={icons.arrow_right}/> }
  </button>
}
