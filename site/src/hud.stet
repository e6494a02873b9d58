// The figures along the top of the window, and the advice along the bottom.
import icons { Icon }
import ./announcer
import ./game
import ./pause
import ./sound/speaker

pub view Hud() {
  <header class="hud">
    <dl>
      <div class="score"><dt>"Score"</dt><dd>{game.tally.score.with_commas()}</dd></div>
      <div class="left"><dt>"Necklaces"</dt><dd>"{game.parade.necklaces_left()}"</dd></div>
      <div class="wishes"><dt>"Wishes"</dt><dd>"{game.granted.size}"</dd></div>
    </dl>
    <progress
      aria-label="How far down the street"
      max="100"
      value={(game.parade.progress() * 100.0).round()}
    ></progress>
    <button
      class="round"
      aria-label="Sound"
      title="Sound (M)"
      aria-pressed={not speaker.is_muted}
      on.click={speaker.toggle()}
    >
      <Icon name={if speaker.is_muted { icons.volume_x } else { icons.volume_2 }}/>
    </button>
    <button class="round" aria-label="Pause" title="Pause (P)" on.click={pause.pause()}>
      <Icon name={icons.pause}/>
    </button>
  </header>
  <p class="advice" role="status">{announcer.message}</p>
}
