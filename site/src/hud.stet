// The figures along the top of the window, and the Purple button and the advice along the bottom.
import browser
import icons { Icon }
import math { tau }
import ./announcer
import ./game
import ./pause
import ./sound/speaker

// Whatever is in a `see-through` element is a part of the Hud, unless it's see-through itself. So a
// new part is one of the `boxes` without being listed anywhere.
pub view Hud() {
  <div class="see-through">
    <header class="hud see-through">
      <dl>
        <div class="score"><dt>"Score"</dt><dd>{game.tally.score.with_commas()}</dd></div>
        <div class="left"><dt>"Necklaces"</dt><dd>"{game.parade.necklaces_left()}"</dd></div>
        <div class="wishes"><dt>"Wishes"</dt><dd>"{game.granted.size}"</dd></div>
      </dl>
      <progress
        aria-label="How far down the street"
        max="100"
        value={(game.parade.progress() * 100.0).round()}
      ></progress>
      <div class="buttons see-through">
        <button
          class="round"
          aria-label="Sound"
          title="Sound (M)"
          aria-pressed={not speaker.is_muted}
          on.click={speaker.toggle()}
        >
          <Icon name={if speaker.is_muted { icons.volume_x } else { icons.volume_2 }}/>
        </button>
        <button class="round" aria-label="Pause" title="Pause (P)" on.click={pause.pause()}>
          <Icon name={icons.pause}/>
        </button>
      </div>
    </header>
    <footer class="see-through">
      <PurpleButton/>
      <p class="advice" role="status">{announcer.advice}</p>
    </footer>
  </div>
}

// Where each part of the Hud covers the street. There are none while it isn't drawn.
pub fn boxes() -> List<DOMRect> {
  document.query_selector_all(".see-through > :not(.see-through)")
    .map(part => part.get_bounding_client_rect())
}

// A pointer acts as it goes down, since there's no click if the other thumb starts a twirl before
// this one is lifted. A click that has no count comes from a key or a screen reader.
view PurpleButton() {
  <button
    class="purple"
    title="Purple (V)"
    on.pointerdown={if event.button == 0 { game.ask_for_purple() }}
    on.click={if event.click_count == 0 { game.ask_for_purple() }}
  >
    <svg viewBox="-14 -13 28 28" aria-hidden="true">
      for bead in 0..12 {
        angle = tau * F64(bead) / 12.0
        <circle
          cx={9.0 * angle.sin()}
          cy={10.0 * angle.cos()}
          r={if bead == 0 { 3.8 } else { 2.3 }}
        />
      }
    </svg>
    "Purple"
  </button>
}
