// A game of throwing necklaces from a carnival float.
import widgets/shortcuts { Command }
import ./controls
import ./game
import ./hud { Hud }
import ./pause { Paused }
import ./stage { Stage }
import ./title { Title }

type Shortcut = pause

live commands: List<Command<Shortcut>> = if game.screen == :riding {
  [
    Command { id: :pause, label: "Pause", keys: "p" },
    Command { id: :pause, label: "Pause", keys: "escape" },
  ]
} else {
  []
}

var listener = shortcuts.Listener()

fn key_down(event: KeyEvent) {
  match @listener.press(event, @commands) {
    some(:pause) => pause.pause()
    none => if game.screen == :riding { controls.key_down(event) }
  }
}

view Page() {
  <main
    class="dark"
    on.keydown={key_down(event)}
    on.keyup={if game.screen == :riding { controls.key_up(event) }}
  >
    <Stage/>
    if game.screen == :title { <Title/> } else { <Hud/> }
    if game.screen == :paused { <Paused/> }
  </main>
}
