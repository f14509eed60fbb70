// The dialog that lists the levels. Any of them can be played, in any order.
import widgets/dialog { Dialog }
import ./progress { Best, time_taken }
import ./rules/level { full_cut }
import ./rules/levels
import ./session

fn summary(best: Best?) -> Text {
  found = best else return "Not finished"
  pearl = if found.has_pearl { ", pearl" } else { "" }
  knot = if found.has_knot { ", knot" } else { "" }
  "Best {time_taken(found.beats)}{pearl}{knot}"
}

fn tight_ball_hint() -> Text {
  spared = levels.all.filter(listed => listed.tight_cut < full_cut)
  cuts = spared.map(listed => "{listed.tight_cut} in {listed.name}").join(", ")
  "From your next try, have {full_cut} fewer stitches ({cuts}), and finish to earn a knot."
}

pub view LevelList() {
  <Dialog aria-label="The levels" on.close={session.close_menu()}>
    <h2>"The reef"</h2>
    <p>"{session.progress.pearls()} of {levels.all.size} pearls"</p>
    <label class="tight-ball">
      <input
        type="checkbox"
        role="switch"
        aria-label="Tight ball"
        aria-describedby="tight-ball-hint"
        checked={session.wants_tight_ball}
        on.change={session.set_tight_ball(checked)}
      />
      "Tight ball"
      <small id="tight-ball-hint">{tight_ball_hint()}</small>
    </label>
    <div class="levels">
      for i, level in levels.all key i {
        best = session.progress.finished.get(level.name)
        <button
          class="plain"
          class.finished={best is not none}
          class.pearl={best?.has_pearl else false}
          autofocus={i == session.level_index}
          on.click={session.play(i)}
        >
          <span class="bead">"{i + 1}"</span>
          <b>{level.name}</b>
          <small>{summary(best)}</small>
        </button>
      }
    </div>
    <button on.click={session.close_menu()}>"Close"</button>
  </Dialog>
}
