// The things in the street that a bead can't pass through.
import ./beads { clearance }
import ./ironwork { Railing }
import ./street
import ./vector { Vector }

// A box, which may be as thin as a sheet or a rod. `clearance` rounds its edges. `grip` is its
// friction.
pub data Solid { low: Vector, high: Vector, grip: F64 }

// No bead of a loop that's lying on something is further above or below it than this.
const tallest_heap = 40.0

const far = 100_000.0
const wall = -street.balcony_depth

pub const pavement = Solid {
  low: Vector { x: -far, y: street.ground, z: -far },
  high: Vector { x: far, y: far, z: far },
  grip: 1.0,
}

const house_fronts = Solid {
  low: Vector { x: -far, y: -far, z: -far },
  high: Vector { x: far, y: far, z: wall },
  grip: 0.0,
}

const everything: List<Solid> =
  [pavement, house_fronts][..] + street.balconies.flat_map(balcony => parts_of(balcony.railing))

fn floor_of(railing: Railing) -> Solid {
  y = railing.floor()
  Solid {
    low: Vector { x: railing.left, y, z: wall },
    high: Vector { x: railing.right, y },
    grip: 1.0,
  }
}

fn parts_of(railing: Railing) -> List<Solid> {
  var parts: List<Solid> = [
    Solid {
      low: Vector { x: railing.left, y: railing.rail },
      high: Vector { x: railing.right, y: railing.floor() + ironwork.frieze_height },
      grip: 0.6,
    },
    floor_of(railing),
  ]

  for x in railing.posts {
    post = railing.post_at(x)
    parts.push(Solid {
      low: Vector { x, y: post.tip },
      high: Vector { x, y: post.foot },
      grip: 0.0,
    })
  }

  parts
}

pub fn Solid.nearest_to(self, point: Vector) -> Vector {
  Vector {
    x: point.x.clamp(@low.x, @high.x),
    y: point.y.clamp(@low.y, @high.y),
    z: point.z.clamp(@low.z, @high.z),
  }
}

pub fn Solid.is_within(self, distance: F64, point: Vector) -> Bool {
  @nearest_to(point).distance_to(point) < distance
}

pub fn near(point: Vector, distance: F64) -> List<Solid> {
  everything.filter(solid => solid.is_within(distance, point))
}

// Whether a loop is lying on the pavement or on a balcony's floor. It isn't if it's standing on
// end, reaching up to a rail, or mostly dangling over an edge.
pub fn is_lying_down(points: [Vector]) -> Bool {
  pavement.bears(points) or street.balconies.any(balcony => floor_of(balcony.railing).bears(points))
}

fn Solid.bears(self, points: [Vector]) -> Bool {
  top = @low.y
  points.all(point => top - tallest_heap < point.y < top + tallest_heap)
    and points.any(
      point => point.y < top - clearance / 2.0
        and point.z < @high.z
        and @is_within(clearance + 1.0, point)
    )
}
