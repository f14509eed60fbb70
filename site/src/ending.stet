// The card that says how a try ended, and what can be done next.
import ./progress { time_taken }
import ./rules/game { Outcome }
import ./rules/levels
import ./session

table headline(outcome: Outcome) -> Str {
  :cooled   => "Cool water!"
  :bleached => "Bleached!"
  :sunk     => "Not enough floor"
  :stung    => "Stung!"
  :stranded => "Out of yarn"
}

fn detail(outcome: Outcome) -> Text {
  match outcome {
    :cooled if session.game.has_pearl => "{time_taken(session.game.beats)}, with the pearl."
    :cooled => "{time_taken(session.game.beats)}, without the pearl."
    :bleached => "It has to follow every stitch, so each row that you make buys time."
    :sunk => "Tug when the dots turn gold. More rows fling you further."
    :stung => "Give spines and tentacles a wider berth."
    :stranded => "Every step and every flight takes stitches, so keep some for the way on."
  }
}

// The card takes the focus, so a key that's still down from the try would press its button.
fn ignore_key_left_down(event: KeyEvent) {
  if event.repeat and event.key is " " | "Enter" { event.prevent_default() }
}

pub view Ending(outcome: Outcome) {
  is_last = session.level_index == levels.all.size - 1

  <section class="panel ending" role="status" on.keydown={ignore_key_left_down(event)}>
    <h2>{headline(outcome)}</h2>
    <p>{detail(outcome)}</p>
    if outcome == :cooled and session.game.is_tight {
      <p>"That was a tight ball, so you've earned a knot."</p>
    }
    if outcome == :cooled and is_last {
      <p>
        "That's the top of the reef. You have {session.progress.pearls()} of its {levels.all.size} pearls."
      </p>
    }
    <div class="row">
      if outcome != :cooled {
        <button class="primary" autofocus on.click={session.restart()}>"Try again"</button>
        <button on.click={session.watch()}>"Show me"</button>
      } else {
        if is_last {
          <button class="primary" autofocus on.click={session.open(:levels)}>
            "Choose a level"
          </button>
        } else {
          <button class="primary" autofocus on.click={session.play(session.level_index + 1)}>
            "Next level"
          </button>
        }
        <button on.click={session.restart()}>"Play again"</button>
      }
    </div>
  </section>
}
