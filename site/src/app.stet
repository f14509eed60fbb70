// Too Much Floor: a platform game about a crab who can't jump.
import browser
import ./paint/picture
import ./rules/game { Game }
import ./rules/levels

var game = Game(levels.all[0])

fn animate(canvas: HTMLCanvasElement) {
  loop {
    now = await Window.next_frame()
    picture.paint(canvas, @game, now / 1000.0)
  }
}

view Page() {
  <main class="dark">
    <canvas id="sea" role="img" aria-label="The reef" on.mount={await animate(element)}></canvas>
  </main>
}
