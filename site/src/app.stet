// A game of throwing necklaces from a carnival float.
import widgets/shortcuts { Command }
import ./controls
import ./game
import ./guide { Guide }
import ./hud { Hud }
import ./pause { Paused }
import ./results { Results }
import ./sound/speaker
import ./stage { Stage }
import ./stray_presses/filter { StrayPressFilter }
import ./stroll
import ./title { Title }

type Shortcut = pause | mute | purple | previous | next

live commands: List<Command<Shortcut>> = match game.screen {
  :riding => [
    Command { id: :pause, label: "Pause", keys: "p" },
    Command { id: :pause, label: "Pause", keys: "escape" },
    Command { id: :mute, label: "Sound on or off", keys: "m" },
    Command { id: :purple, label: "Purple", keys: "v" },
  ]
  :touring => [
    Command { id: :previous, label: "Previous balcony", keys: "left" },
    Command { id: :next, label: "Next balcony", keys: "right" },
  ]
  else => []
}

var listener = shortcuts.Listener()

fn key_down(event: KeyEvent) {
  match @listener.press(event, @commands) {
    some(:pause) => pause.pause()
    some(:mute) => speaker.toggle()
    some(:purple) => game.ask_for_purple()
    some(:previous) => stroll.go_back()
    some(:next) => stroll.go_on()
    none => if game.screen == :riding { controls.key_down(event) }
  }
}

view Page() {
  <main class="dark" on.keydown={key_down(event)} on.keyup={controls.key_up(event)}>
    <StrayPressFilter>
      <Stage/>
      match game.screen {
        :title => <Title/>
        :riding | :paused => <Hud/>
        :finished => <Results/>
        :touring => <Guide/>
      }
      if game.screen == :paused { <Paused/> }
    </StrayPressFilter>
  </main>
}
