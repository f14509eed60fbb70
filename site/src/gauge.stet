// The whole length of yarn as one bar: white, then bright in the reef, then what's on the ball.
// The spare markers are beside it, and so is a word for a tight ball.
import ./rules/game { Game }
import ./rules/yarn { marker_count }

pub view Gauge(game: Game) {
  yarn = game.crab.yarn

  <section class="gauge" aria-label="Yarn">
    <div class="supplies">
      if game.is_tight { <b class="tight">"Tight"</b> }
      <div class="bar" aria-hidden="true">
        <div class="white" style.flex-grow="{game.bleached()}"></div>
        <div class="bright" style.flex-grow="{game.lead()}"></div>
        <div class="ball" style.flex-grow="{yarn.ball}"></div>
      </div>
      <div class="markers" role="img" aria-label={yarn.spare_markers.with_noun("spare marker")}>
        for i in 0..marker_count { <span class.spare={i < yarn.spare_markers}></span> }
      </div>
    </div>
    <p class="lead" class.close={game.is_close_call()}>
      "Bleach " <b>"{game.lead()}"</b> " behind"
    </p>
    <p class="sum">
      <b>"{yarn.in_reef()}"</b> " in reef + " <b>"{yarn.ball}"</b> " on ball = {yarn.length}"
    </p>
  </section>
}
