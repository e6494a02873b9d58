// The second half of a double click on whatever starts or resumes a ride. It lands on the street,
// but was never meant as a throw.
import browser
import ./game

// In milliseconds, and in CSS pixels.
const longest_gap = 500.0
const furthest_slip = 30.0

data Click { x: F64, y: F64, time_stamp: F64 }

// The last thing to be pressed before the ride went on is what made it go on, so no button has to
// report its own click. This is none if that was a key.
var first_half: Click? = none

// Call this whenever a pointer is let go, anywhere on the page.
pub fn lift(event: PointerEvent) {
  note(Click { x: event.client_x, y: event.client_y, time_stamp: event.time_stamp })
}

// Call this as the page appears. A keydown never leaves a dialog, so it's heard on its way in.
pub fn listen_for_keys() { window.on_keydown(_ => note(none), capture: true) }

fn note(click: Click?) {
  if game.screen != :riding { @first_half = click }
}

pub fn is_second_half(press: PointerEvent) -> Bool {
  click = @first_half else return false
  press.time_stamp - click.time_stamp <= longest_gap
    and (press.client_x - click.x).hypot(press.client_y - click.y) <= furthest_slip
}
