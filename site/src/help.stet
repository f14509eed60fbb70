// How to play, which doubles as the pause screen.
import widgets/dialog { Dialog }
import widgets/shortcuts
import ./rules/level { full_cut }
import ./session
import ./toolbar

pub view Help() {
  <Dialog aria-label="How to play" on.close={session.close_menu()} on.keydown={toolbar.hear(event)}>
    // The button takes the focus, so anywhere lower it would scroll the start out of sight.
    <header>
      <h2>"Paused"</h2>
      <button class="primary" on.click={session.close_menu()}>"Carry on"</button>
    </header>
    <p>
      <b>"Pace with ← and →. "</b>
      "Each pass from pin to pin crochets a longer row, and the ledge buckles into its dotted ghost. Turn back early, and the row unpicks. You cling to any fold, even upside down."
    </p>
    <p>
      <b>"Hook with ↑, and drop with ↓. "</b>
      "Dots show where you'd end up. Hold the key as you walk, and you'll go as soon as you can."
    </p>
    <p>
      <b>"Tug with Space. "</b>
      "Your latest rows rip back onto the ball, and fling you along the dots. That leaves the bleach less yarn to get through."
    </p>
    <p>
      <b>"Mark with E. "</b>
      "A marker on your latest stitch leans the fold a notch toward the nearer pin, once you finish the row. You have three, and a row takes one, anywhere but on a pin or exactly halfway. Unpick or rip out its stitch to get it back."
    </p>
    <p>
      <b>"Follow the gold. "</b>
      "Gold dots, and a tick on the button, mean that you'd finish, or land and last a second standing still. Red dots and a cross mean that you wouldn't, though you can still go."
    </p>
    <p>
      <b>"Every move costs yarn. "</b>
      "If the ball can't pay for the whole path, the dots are gray and you stay put. A tug can spend what it rips out. With an empty ball, and no way to unpick or tug, the try is over."
    </p>
    <p>
      <b>"Reach the cool blue whirl, "</b>
      "with the pearl if you can. Urchins and jellyfish sting. Off your stitches, sunlight makes the bleach race."
    </p>
    <p>
      <b>"Earn a knot. "</b>
      "Turn on Tight ball in the list of levels, and from your next try your ball is {full_cut} stitches shorter, or nearly {full_cut} where a level can't spare them all. Then reach the cool water, with or without the pearl."
    </p>
    <shortcuts.Sheet commands={toolbar.tools}/>
  </Dialog>
}
