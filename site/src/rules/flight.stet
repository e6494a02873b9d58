// A necklace's flight from the rider's hand to just above where it was aimed. A spinning chain
// keeps its shape in the air, so the loop arrives as open or as twisted as it was let go.
import math { tau }
import ./beads { bead_count }
import ./street
import ./vector { Vector }

// The flight ends this far above the aim, so that a loop that's aimed at a post clears its tip.
const headroom = 52.0

// It ends a little in front of the railings too, so that most of the beads hang where they show.
const landing_depth = 12.0

// An aim that's less than this far below a rail is taken to be at the rail.
const rail_margin = 20.0

// How fast the loop is sinking at the end, in units for each whole flight.
const final_sink = 80.0

// `shape` is where each bead was at the release, measured from the middle of the loop.
pub type Flight { shape: List<Vector>, from: Vector, to: Vector, duration: F64, seconds: F64 = 0.0 }
  claim @shape.size == bead_count

pub fn Flight.new(points: [Vector], aim: Vector) -> Flight {
  proved require points.size == bead_count

  from = vector.middle_of(points)
  to = Vector { x: aim.x, y: arrival_height(aim), z: landing_depth }
  Flight {
    shape: points.map(point => point - from),
    from,
    to,
    duration: 0.42 + from.distance_to(to) / 1800.0,
  }
}

// A throw that's aimed at the face of a railing, where tails hang, mustn't land on top of it.
fn arrival_height(aim: Vector) -> F64 {
  var height = aim.y - headroom
  for balcony in street.balconies {
    railing = balcony.railing
    face = railing.rail + rail_margin
    if railing.left <= aim.x <= railing.right and aim.y >= face { height = max(height, face) }
  }

  height
}

pub fn Flight.advance(edit self, seconds: F64) { @seconds = min(@seconds + seconds, @duration) }

pub fn Flight.is_over(self) -> Bool { @seconds >= @duration }

pub fn Flight.points(self) -> List<Vector> {
  progress = @seconds / @duration
  middle = @middle_at(progress)
  angle = -tau * eased(progress)
  (sine, cosine) = (angle.sin(), angle.cos())
  @shape.map(
    bead => middle
      + Vector { x: bead.x * cosine - bead.z * sine, y: bead.y, z: bead.x * sine + bead.z * cosine }
  )
}

// The air has stopped the loop by the end of its flight, and it only sinks. One that hits something
// sooner is still going toward the wall.
pub fn Flight.velocity(self) -> Vector {
  progress = @seconds / @duration
  velocity = (@middle_at(progress) - @middle_at(progress - 0.01)) / (0.01 * @duration)
  Vector { y: velocity.y, z: if @is_over() { 0.0 } else { velocity.z } }
}

fn Flight.middle_at(self, progress: F64) -> Vector {
  way = @to - @from
  arch = max(final_sink - way.y, final_sink) * progress * (1.0 - progress)

  // The loop is in line with its aim a little early, since its edge may hit a railing by then.
  along = eased(min(progress / 0.88, 1.0))
  @from + Vector { x: way.x * along, y: way.y * progress - arch, z: way.z * progress }
}

fn eased(progress: F64) -> F64 { progress * (2.0 - progress) }
