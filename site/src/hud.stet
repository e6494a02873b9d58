// The figures along the top of the window, and the advice along the bottom.
import ./announcer
import ./game

pub view Hud() {
  <header class="hud">
    <dl>
      <div class="score"><dt>"Score"</dt><dd>{game.tally.score.with_commas()}</dd></div>
      <div class="left"><dt>"Necklaces"</dt><dd>"{game.parade.necklaces_left()}"</dd></div>
    </dl>
    <progress
      aria-label="How far down the street"
      max="100"
      value={(game.parade.progress() * 100.0).round()}
    ></progress>
  </header>
  <p class="advice" role="status">{announcer.message}</p>
}
