import ./street
import ./throws { let_fly, step_alone }

const railing = street.balconies[0].railing

// How far the beads moved about the loop's middle, on average. If they'd all moved along the string
// by one place, this would be about `cord.spacing`, and if they'd been reversed it would be more.
pub fn reshuffle(before: [Vector], after: [Vector]) -> F64 {
  drift = vector.middle_of(after) - vector.middle_of(before)
  var total = 0.0
  for i, point in before { total += after[i].distance_to(point + drift) }
  total / F64(before.size)
}

test "each bead keeps its place on the string, from the hand until it's at rest" (
  hundredths: u8,
  x: i8,
  y: u8,
) {
  aim = Vector { x: railing.posts[1] + F64(x), y: railing.rail - 60.0 + F64(y) }
  var necklace = let_fly(F64(hundredths) / 100.0, aim, Vector { x: 300.0, y: 505.0, z: 200.0 })
  while not necklace.is_still() {
    before = necklace.cord.points
    step_alone(edit necklace)
    expect reshuffle(before, necklace.cord.points) < cord.spacing / 2.0
  }
}

// Whether every bead is down by the pavement. A heap can stand half as high as a necklace is long.
pub fn is_on_pavement(points: [Vector]) -> Bool {
  points.any(point => point.y > 632.0) and points.all(point => 570.0 < point.y < 640.0)
}

// Whether the loop is behind one railing and well below its rail, with some beads on the floor.
pub fn is_on_a_floor(points: [Vector]) -> Bool {
  street.balconies.any(balcony => {
    (left, right, rail) = (balcony.railing.left, balcony.railing.right, balcony.railing.rail)
    points.all(point => rail + 20.0 < point.y < rail + 90.0)
      and points.any(
        point => left - 7.0 < point.x < right + 7.0 and point.z < 0.0 and point.y < rail + 56.0
      )
  })
}
