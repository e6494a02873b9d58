// The second half of a double click on whatever starts or resumes a ride. It lands on the street,
// but was never meant as a throw.

// In milliseconds, and in CSS pixels.
const longest_gap = 500.0
const furthest_slip = 30.0

data Click { x: F64, y: F64, time_stamp: F64 }

// The last thing to be pressed before the ride went on is what made it go on, so no button has to
// report its own click. This is none if that was a key.
var first_half: Click? = none

pub fn remember_first_half(lift: PointerEvent) {
  @first_half = Click { x: lift.client_x, y: lift.client_y, time_stamp: lift.time_stamp }
}

pub fn forget_first_half() { @first_half = none }

pub fn is_second_half(press: PointerEvent) -> Bool {
  click = @first_half else return false
  press.time_stamp - click.time_stamp <= longest_gap
    and (press.client_x - click.x).hypot(press.client_y - click.y) <= furthest_slip
}
