// Pausing, on purpose or because the player has gone elsewhere.
import widgets/dialog
import ./controls
import ./game

pub fn pause() {
  controls.interrupt()
  game.pause()
}

// A key or a button that's let go in another window is never reported.
task pause_when_away {
  loop {
    await Window.wait_for(["blur", "visibilitychange"])
    pause()
  }
}

pub view Paused() {
  <dialog.Dialog class="panel" aria-label="Paused" on.close={game.resume()}>
    <h2>"The band takes five"</h2>
    <button class="gilt" autofocus on.click={game.resume()}>"Roll on"</button>
    <button on.click={game.skip_to_end()}>"Skip to the end"</button>
    <button on.click={game.start()}>"Start over"</button>
  </dialog.Dialog>
}
