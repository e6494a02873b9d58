// Three kinds of press weren't meant, and do nothing:
// - the repeats of a held key, on any screen (held_key.stet);
// - an early press on the results, which was meant for the ride (early_press.stet);
// - the second half of a double click that starts or resumes a ride (double_click.stet).
//
// This file wires all three to the page, and says on which screens they apply.
import browser
import ../game
import ./double_click
import ./early_press
import ./held_key

// A double click is timed by a view's events, since only their time stamps follow a test's clock.
pub view StrayPressFilter(children: view()) {
  <div
    on.mount={listen()}
    on.pointerup={if game.screen != :riding { double_click.remember_first_half(event) }}
  >
    children()
  </div>
}

// These hear each event on its way in, so they can stop it before any view or dialog hears of it.
fn listen() {
  window.on_keydown(event => key_down(event), capture: true)
  window.on_keyup(event => key_up(event), capture: true)
  window.on_pointerdown(event => pointer_down(event), capture: true)
  window.on_pointerup(event => pointer_up(event), capture: true)

  // Without the mousedown, a finger that's lifted late would move the focus.
  window.on_mousedown(event => click(event), capture: true)
  window.on_click(event => click(event), capture: true)
}

// A double click's second half isn't stopped like the others, since the sight still has to follow
// it. So the street asks this before it starts a twirl.
pub fn may_twirl(press: PointerEvent) -> Bool { not double_click.is_second_half(press) }

fn key_down(event: KeyboardEvent) {
  if held_key.is_unwanted_repeat(event) { stop(event) }
  if game.screen != :riding { double_click.forget_first_half() }
  if game.screen == :finished {
    early_press.key_down(event)
    if early_press.is_early_key(event) { stop(event) }
  }
}

fn key_up(event: KeyboardEvent) {
  if game.screen == :finished and early_press.is_early_key(event) { stop(event) }
}

fn pointer_down(event: browser.PointerEvent) {
  if game.screen == :finished { early_press.pointer_down(event) }
}

fn pointer_up(event: browser.PointerEvent) {
  if game.screen == :finished { early_press.pointer_up(event) }
}

fn click(event: MouseEvent) {
  if game.screen == :finished and early_press.is_early_click(event) { stop(event) }
}

fn stop(event: Event) {
  event.prevent_default()
  event.stop_propagation()
}
