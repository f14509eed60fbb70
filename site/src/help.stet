// How to play, which doubles as the pause screen.
import widgets/dialog { Dialog }
import widgets/shortcuts
import ./session
import ./toolbar

pub view Help() {
  <Dialog aria-label="How to play" on.close={session.close_menu()} on.keydown={toolbar.hear(event)}>
    // The button takes the focus, so anywhere lower it would scroll the start out of sight.
    <header>
      <h2>"Paused"</h2>
      <button class="primary" on.click={session.close_menu()}>"Carry on"</button>
    </header>
    <p>
      <b>"Pace with ← and →. "</b>
      "Each pass from pin to pin crochets a longer row, and the ledge buckles into its dotted ghost. Turn back early, and the row unpicks. You cling to any fold, even upside down."
    </p>
    <p>
      <b>"Hook with ↑, and drop with ↓. "</b>
      "A gold ring shows where you'd end up. Hold the key as you walk, and you'll go as soon as you can."
    </p>
    <p>
      <b>"Tug with Space. "</b>
      "Your latest rows rip back onto the ball, and fling you along the dots, which are gold if it's safe. That leaves the bleach less yarn to get through."
    </p>
    <p>
      <b>"Reach the cool blue whirl, "</b>
      "with the pearl if you can. Urchins and jellyfish sting. Off your stitches, sunlight makes the bleach race."
    </p>
    <shortcuts.Sheet commands={toolbar.tools}/>
  </Dialog>
}
