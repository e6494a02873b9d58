// The shape of a necklace in the rider's hand. It depends only on how long it's been twirled, so a
// player can learn its rhythm: it stretches out, twists, opens, and then twists and opens again.
import math { pi, tau }
import ./beads { bead_count }
import ./cord
import ./vector { Vector }

// A loop is two straight sides with a half circle at each end. These are the limits of that
// circle's radius, which is the loop's opening. At its widest the sides are gone.
pub const narrowest = 5.0
pub const widest = cord.length / tau

// An opening from which a fair throw drops cleanly over a post.
pub const wide_enough = 25.0

const stretch_seconds = 0.35
const turns_a_second = 1.5

// Where the hand is, measured from the rider's shoulder.
const hand_at_rest = Vector { x: 42.0, y: -12.0 }
const hand_overhead = Vector { x: 12.0, y: -56.0 }
const wrist_circle = 9.0

pub type Stage = stretching | twisted | opening | open | closing

// `period` is the time from one opening to the next. At 0 seconds the necklace hangs straight down.
pub data Twirl { seconds: F64 = 0.0, period: F64 = 1.3 }

// How far through its present cycle the loop is. It's widest at one half.
fn Twirl.phase(self) -> F64 {
  (max(0.0, @seconds - stretch_seconds) / @period).floor_mod(1.0)
}

// From 0 when the loop is shut to 1 when it's a circle.
pub fn Twirl.openness(self) -> F64 { (pi * @phase()).sin().powi(2) }

pub fn Twirl.opening(self) -> F64 { narrowest + (widest - narrowest) * @openness() }

pub fn Twirl.stage(self) -> Stage {
  if @seconds < stretch_seconds { return :stretching }
  if @opening() >= wide_enough { return :open }
  if @openness() < 0.25 { return :twisted }
  if @phase() < 0.5 { :opening } else { :closing }
}

// From 0 when the loop hangs down to 1 when it's whirling level.
pub fn Twirl.lift(self) -> F64 { (min(@seconds / stretch_seconds, 1.0) * pi / 2.0).sin() }

// Where each bead is, measured from the rider's shoulder. Bead 0 is in the hand.
pub fn Twirl.shape(self) -> List<Vector> {
  lift = @lift()
  heading = pi / 2.0 - tau * turns_a_second * @seconds
  ahead = Vector { x: heading.cos(), z: heading.sin() }
  sideways = Vector { x: -ahead.z, z: ahead.x }
  droop = (1.0 - lift) * pi / 2.0
  outward = ahead * droop.cos() + Vector { y: droop.sin() }
  upward = ahead * droop.sin() - Vector { y: droop.cos() }
  hand = hand_at_rest * (1.0 - lift) + (hand_overhead + ahead * wrist_circle) * lift

  radius = @opening()
  twist = lift * pi * (1.0 - @openness()).powi(2)
  List.filled_by(bead_count, bead => {
    (along, across) = on_outline(F64(bead) * cord.spacing, radius)
    share = along / (straight_side(radius) + 2.0 * radius)
    roll = twist * share
    ripple = 3.0 * lift * share * (5.0 * share - 14.0 * @seconds).sin()
    hand
      + outward * along
      + sideways * (across * roll.cos())
      + upward * (across * roll.sin() + ripple)
  })
}

fn straight_side(radius: F64) -> F64 { cord.length / 2.0 - pi * radius }

// The point that's `distance` round a flat loop from the hand, as how far it's along the loop and
// how far to one side.
fn on_outline(distance: F64, radius: F64) -> (F64, F64) {
  if distance > cord.length / 2.0 {
    (along, across) = on_half_outline(cord.length - distance, radius)
    return (along, -across)
  }

  on_half_outline(distance, radius)
}

fn on_half_outline(distance: F64, radius: F64) -> (F64, F64) {
  straight = (distance - radius * pi / 2.0).clamp(0.0, max(0.0, straight_side(radius)))
  angle = (distance - straight) / radius
  (straight + radius * (1.0 - angle.cos()), radius * angle.sin())
}
