// The dialog that lists the levels. Any of them can be played, in any order.
import widgets/dialog { Dialog }
import ./progress { Best, time_taken }
import ./rules/levels
import ./session

fn summary(best: Best?) -> Text {
  found = best else return "Not finished"
  "Best {time_taken(found.beats)}{if found.has_pearl { ", pearl" } else { "" }}"
}

pub view LevelList() {
  <Dialog aria-label="The levels" on.close={session.close_menu()}>
    <h2>"The reef"</h2>
    <p>"{session.progress.pearls()} of {levels.all.size} pearls"</p>
    <div class="levels">
      for i, level in levels.all key i {
        best = session.progress.finished.get(level.name)
        <button
          class="plain"
          class.finished={best is not none}
          class.pearl={best?.has_pearl else false}
          autofocus={i == session.level_index}
          on.click={session.play(i)}
        >
          <span class="bead">"{i + 1}"</span>
          <b>{level.name}</b>
          <small>{summary(best)}</small>
        </button>
      }
    </div>
    <button on.click={session.close_menu()}>"Close"</button>
  </Dialog>
}
