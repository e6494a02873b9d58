// A game of throwing necklaces from a carnival float.
import ./controls
import ./hud { Hud }
import ./stage { Stage }

view Page() {
  <main class="dark" on.keydown={controls.key_down(event)} on.keyup={controls.key_up(event)}>
    <Stage/>
    <Hud/>
  </main>
}
