// The physics of one closed string of beads.
//
// Each step moves the beads on, and then nudges them until the string has its length again and
// nothing is inside the ironwork. A bead's velocity is how far it went in the last step.
import ./beads { Place, bead_count, clearance }
import ./solids { Solid }
import ./vector { Vector }

pub const spacing = 7.0
pub const length = spacing * F64(bead_count)
pub const step_seconds = 1.0 / 480.0

const gravity = 1100.0

// Beads jam against each other, so the string can only bend so far. This is the least distance
// between a bead and the next but one.
const tightest_bend = 1.86 * spacing

const dangling_width = 34.0

// `is_touching` says whether a bead met a solid in the last step.
pub type Cord {
  pub readonly points: List<Vector>,
  previous: List<Vector>,
  pub readonly is_touching: Bool = false,
}
  // There's always one point for each bead.
  claim @points.size == bead_count and @previous.size == bead_count

// A cord that's standing still.
pub fn Cord.new(points: [Vector]) -> Cord {
  proved require points.size == bead_count
  claim identical(result.points, points)

  Cord { points, previous: points }
}

// Gives every bead the same velocity. The string is pulled to its length first, or that would fling
// the beads about.
pub fn Cord.set_moving(edit self, velocity: Vector) {
  for _ in 0..12 { @tighten() }
  @previous = @points.map(point => point - velocity * step_seconds)
}

pub fn Cord.middle(self) -> Vector { vector.middle_of(@points) }

// The solids that the cord could reach in the next few steps.
pub fn Cord.surroundings(self) -> List<Solid> { solids.near(@middle(), length / 2.0) }

pub fn Cord.bead_nearest(self, target: Vector) -> Place {
  var nearest: Place = 0
  for i, point in @points {
    if point.distance_to(target) < @points[nearest].distance_to(target) { nearest = i }
  }

  nearest
}

pub fn Cord.meets(self, solid: Solid) -> Bool {
  @points.any(point => solid.is_within(clearance, point))
}

// `drag` is the share of its speed that a bead would lose in a second.
pub fn Cord.step(edit self, surroundings: [Solid], drag: F64) {
  @coast(drag)
  @resist_bending()
  @tighten()
  @is_touching = false
  for solid in surroundings { @push_out_of(solid) }
}

// A bead's neighbors go part of the way with it, or a heavy chain would pull it away from them.
pub fn Cord.nudge(edit self, bead: Place, by: Vector) {
  @points[bead] += by
  @points[(bead + 1) % bead_count] += by / 2.0
  @points[(bead + bead_count - 1) % bead_count] += by / 2.0
}

// Draws the beads gently toward the plane at this depth, so that a dangling loop turns to face the
// street.
pub fn Cord.flatten(edit self, depth: F64) {
  for edit point in @points {
    point.z += (depth - point.z) * 60.0 * step_seconds * step_seconds
  }
}

// Spreads the two sides of a loop that hangs from bead `top`, as the stiffness of a real string
// does.
pub fn Cord.spread_below(edit self, top: Place) {
  for down in 7..=9 {
    (left, right) = ((top + down) % bead_count, (top + bead_count - down) % bead_count)
    if @points[left].distance_to(@points[right]) < dangling_width {
      @hold_apart(left, right, dangling_width, 0.004)
    }
  }
}

fn Cord.coast(edit self, drag: F64) {
  kept = max(0.0, 1.0 - drag * step_seconds)
  fall = Vector { y: gravity * step_seconds * step_seconds }
  for i in 0..bead_count {
    here = @points[i]
    @points[i] = here + (here - @previous[i]) * kept + fall
    @previous[i] = here
  }
}

// Goes round once each way, since one way alone would make the string creep in that direction.
fn Cord.tighten(edit self) {
  for i in 0..bead_count { @hold_apart(i, (i + 1) % bead_count, spacing, 1.0) }
  for i in reverse 0..bead_count { @hold_apart(i, (i + 1) % bead_count, spacing, 1.0) }
}

fn Cord.resist_bending(edit self) {
  for i in 0..bead_count {
    other = (i + 2) % bead_count
    if @points[i].distance_to(@points[other]) < tightest_bend {
      @hold_apart(i, other, tightest_bend, 0.2)
    }
  }
}

fn Cord.hold_apart(edit self, first: Int, second: Int, distance: F64, firmness: F64) {
  between = @points[second] - @points[first]
  apart = between.length()
  if apart < 1e-9 { return }
  shift = between * (firmness * (apart - distance) / apart / 2.0)
  @points[first] += shift
  @points[second] -= shift
}

fn Cord.push_out_of(edit self, solid: Solid) {
  for i in 0..bead_count {
    away = @points[i] - solid.nearest_to(@points[i])
    distance = away.length()
    if not 0.0 < distance < clearance { continue }
    outward = away / distance
    depth = clearance - distance
    moved = @points[i] - @previous[i]
    sliding = moved - outward * moved.dot(outward)

    // The harder a bead is pressed against the solid, the more of its sliding is undone.
    @points[i] += outward * depth - sliding.limited_to(solid.grip * depth)
    @is_touching = true
  }
}
