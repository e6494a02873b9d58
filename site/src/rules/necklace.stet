// A necklace that has left the rider's hand. It flies, falls, and comes to rest.
import ./beads { Bead }
import ./cord { Cord }
import ./flight { Flight }
import ./solids { Solid }
import ./vector { Vector }

// A necklace is still once no bead has strayed this far for this long.
const stillness_distance = 1.5
const stillness_seconds = 0.3

// `opening` is how wide the loop was when it was let go. `settled` is where the beads were when it
// last came to rest, and is none until it has.
pub type Necklace {
  pub readonly beads: List<Bead>,
  pub readonly opening: F64,
  pub readonly cord: Cord,
  pub readonly settled: List<Vector>? = none,
  flight: Flight?,
  watched: List<Vector>,
  still_seconds: F64 = 0.0,
  swinging_seconds: F64 = 0.0,
}

pub fn Necklace.new(beads: [Bead], points: [Vector], opening: F64, aim: Vector) -> Necklace {
  claim result.beads == beads and result.settled is none

  Necklace { beads, opening, cord: Cord(points), flight: Flight(points, aim), watched: points }
}

pub fn Necklace.is_flying(self) -> Bool { @flight is not none }

pub fn Necklace.is_still(self) -> Bool { @still_seconds >= stillness_seconds }

// Moves on by one of the cord's steps.
pub fn Necklace.step(edit self, surroundings: [Solid]) {
  claim @beads == old @beads

  if @is_flying() { @fly(surroundings) } else { @fall(surroundings) }
}

fn Necklace.fly(edit self, surroundings: [Solid]) {
  edit path = @flight else return
  path.advance(cord.step_seconds)
  @cord = Cord(path.points())
  if path.is_over() or surroundings.any(solid => @cord.meets(solid)) {
    @cord.set_moving(path.velocity())
    @flight = none
  }
}

// The longer a necklace has hung from something, the more it's slowed. So it swings freely at
// first, and yet the player never waits long for a score.
fn Necklace.fall(edit self, surroundings: [Solid]) {
  is_held = @cord.is_touching
  if is_held { @swinging_seconds += cord.step_seconds }
  @cord.step(surroundings, if is_held { 3.0 + 12.0 * @swinging_seconds.powi(2) } else { 1.0 })
}

// Notices whether the necklace has come to rest, `seconds` after the last look.
pub fn Necklace.watch(edit self, seconds: F64) {
  claim @beads == old @beads

  if @has_strayed() {
    @watched = @cord.points
    @still_seconds = 0.0
  } else {
    @still_seconds += seconds
    if @is_still() { @settled = @cord.points }
  }
}

fn Necklace.has_strayed(self) -> Bool {
  for i, point in @cord.points {
    if point.distance_to(@watched[i]) > stillness_distance { return true }
  }

  false
}
