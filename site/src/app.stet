// Too Much Floor: a platform game about a crab who can't jump.
import browser
import ./controls { command_for_key }
import ./ending { Ending }
import ./gauge { Gauge }
import ./help { Help }
import ./level_list { LevelList }
import ./pad { Pad }
import ./paint/picture
import ./session
import ./title { Title }
import ./toolbar { Toolbar }
import ./view/bars { Margins }

fn animate(canvas: HTMLCanvasElement) {
  var bars = Margins {}, last_frame = await Window.next_frame()
  loop {
    now = await Window.next_frame()
    bars.follow_page(now - last_frame)
    last_frame = now
    plans = if session.mode == :title { [] } else { session.plans }
    picture.paint(canvas, session.game, session.scene, plans, bars)
  }
}

fn key_down(event: KeyEvent) {
  if session.mode == :title { return }
  command = command_for_key(event.code) else return toolbar.hear(event)
  if event.ctrl or event.meta or event.alt or not session.is_steering { return }
  event.prevent_default()
  if not event.repeat { session.press(event.code, command) }
}

fn whereabouts() -> Text {
  crab = session.game.crab
  if crab.flight is not none { return "in open water" }
  if not session.game.reef.is_fabric(crab.spot.ledge) { return "on a rock" }
  ledge = "on a ledge with {crab.yarn.rows_on(crab.spot.ledge).with_noun("row")}"
  lean = crab.yarn.lean_of(crab.spot.ledge)
  if lean == 0 { return ledge }
  "{ledge}, leaning {lean.abs()} {if lean < 0 { "left" } else { "right" }}"
}

view Page() {
  <main class="dark" on.keydown={key_down(event)} on.keyup={session.release(event.code)}>
    <canvas
      id="sea"
      role="img"
      aria-label="The crab is {whereabouts()}"
      on.mount={await animate(element)}
    ></canvas>
    if session.mode == :title { <Title/> } else { <Bars/> }
    if session.menu == :levels { <LevelList/> }
    if session.menu == :help { <Help/> }
  </main>
}

// What's laid over the canvas during a level.
view Bars() {
  <header>
    <h1><small>"{session.level_index + 1} "</small>{session.game.level.name}</h1>
    <Gauge game={session.game}/>
    <Toolbar/>
  </header>
  if session.ending is some(outcome) {
    <Ending outcome={outcome}/>
  } else if session.mode == :watching {
    <footer>
      <p>"Here's one way to do it."</p>
      <button class="primary" on.click={session.restart()}>"My turn"</button>
    </footer>
  } else {
    <Pad/>
  }
}
