// The first screen, behind which the crab plays by itself.
import ./session

pub view Title() {
  next = session.progress.first_unfinished() else 0

  <section class="title">
    <h1>"Too Much Floor"</h1>
    <p>
      "You're a crab, and you can't jump. So crochet extra stitches into the reef until the ground ruffles up, and get to cool water before the bleach climbs your yarn."
    </p>
    <div class="row">
      <button class="primary" autofocus on.click={session.play(next)}>
        if next == 0 { "Play" } else { "Continue at level {next + 1}" }
      </button>
      <button on.click={session.open(:levels)}>"Levels"</button>
    </div>
  </section>
}
