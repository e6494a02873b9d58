import math { pi, tau }

const railing = Railing { left: -100.0, right: 100.0, rail: 50.0, posts: [0.0] }
const post = railing.post_at(0.0)

// A level loop through these (x, z) corners.
fn level(y: F64, corners: [(Int, Int)]) -> List<Vector> {
  corners.map(((x, z)) => Vector { x: F64(x), y, z: F64(z) })
}

fn square(x: Int, y: F64) -> List<Vector> {
  level(y, [(x - 20, -20), (x + 20, -20), (x + 20, 20), (x - 20, 20)])
}

test "a loop round the post encloses it, whichever way it's strung" {
  expect encloses(square(0, 40.0), post)
  expect encloses(square(0, 40.0).reversed(), post)
}

test "a loop beside the post only lies over the rail" {
  for x in [-21, 21] {
    expect not encloses(square(x, 40.0), post)
    expect lies_over(square(x, 40.0), railing)
  }
}

test "a loop above the tip or below the rail holds nothing" {
  for y in [5.0, 51.0, 600.0] {
    expect not encloses(square(0, y), post)
    expect not lies_over(square(0, y), railing)
  }
}

test "a loop past the end of the rail, or in front of it, isn't over it" {
  // The square's near side is 20 from its middle, and the rail's rounded ends reach to 107.
  for side in [-1, 1] {
    expect lies_over(square(side * 127, 40.0), railing)
    expect not lies_over(square(side * 128, 40.0), railing)
  }

  expect not lies_over(level(40.0, [(-20, 5), (20, 5), (0, 30)]), railing)
}

test "a loop that's folded round the post like a horseshoe doesn't enclose it" {
  outside = [(-20, 20), (-20, -20), (20, -20), (20, 20)]
  inside = [(10, 20), (10, -10), (-10, -10), (-10, 20)]
  expect not encloses(level(40.0, outside[..] + inside), post)
}

test "a figure of eight encloses a post that's in one of its lobes" {
  eight = level(40.0, [(-10, -10), (-10, 10), (50, -11), (50, 10)])
  expect encloses(eight, post)
  expect not encloses(eight, railing.post_at(60.0))
}

test "a loop that's propped up on the tip doesn't enclose the post" {
  tilted = square(0, 40.0).map(point => Vector { ..point, y: 6.0 + point.x })
  expect not encloses(tilted, post)
}

test "an empty loop holds nothing" { expect not encloses([], post) and not lies_over([], railing) }

// How many times someone who stands at the post turns round, as they follow the string with their
// eyes. It's none if the string runs through the post.
pub fn turns_round_post(points: [Vector], x: F64 = 0.0) -> Int? {
  var angle = 0.0
  for i, point in points {
    (from, to) = (point - Vector { x }, points[(i + 1) % points.size] - Vector { x })
    step = (from.x * to.z - from.z * to.x).atan2(from.x * to.x + from.z * to.z)
    if step.abs() > pi - 1e-9 { return none }
    angle += step
  }

  (angle / tau).round().to_int()
}

test "a level loop encloses the post just when it winds round it" (corners: List<(i8, i8)>) {
  // Odd numbers keep the corners off the post itself.
  points = level(40.0, corners.map(((x, z)) => (2 * Int(x) + 1, 2 * Int(z) + 1)))
  turns = turns_round_post(points) else return
  expect encloses(points, post) == (turns != 0)
}

// The level loop through these corners, with its parts in front of the rail and behind it bent down
// by `front` and `back` for each unit that they stand out. Seen from above, nothing has changed.
fn hung_over_rail(corners: [(Int, Int)], front: F64, back: F64) -> List<Vector> {
  flat = level(40.0, corners)
  var points = List<Vector>()
  for i, from in flat {
    way = flat[(i + 1) % flat.size] - from
    for step in 0..64 {
      point = from + way * (F64(step) / 64.0)
      drop = front * max(0.0, point.z - 8.0) + back * max(0.0, -point.z - 8.0)
      points.push(point + Vector { y: drop })
    }
  }

  points
}

test "a loop that hangs down over the rail encloses the post just when it winds round it" (
  corners: List<(i8, i8)>,
  front: u8,
  back: u8,
) {
  odd = corners.map(((x, z)) => (2 * Int(x) + 1, 2 * Int(z) + 1))
  points = hung_over_rail(odd, F64(front), F64(back))
  turns = turns_round_post(level(40.0, odd)) else return
  expect encloses(points, post) == (turns != 0)
}

// The ironwork is solid, so the string can only change sides above the rail: either beside the
// post, or higher than its tip.
test "no loop encloses the post without winding round it, however its string rises and falls" {
  spots = [(-20, -10), (-20, 10), (20, -10), (20, 10)]
  places = level(40.0, spots) + level(0.0, spots)
  var enclosing = 0
  for choice in 0..places.size.pow(6) {
    points = List.filled_by(6, i => places[choice / places.size.pow(i) % places.size])
    turns = turns_round_post(points) else continue
    if encloses(points, post) {
      expect turns != 0
      enclosing += 1
    }
  }

  expect enclosing > 1000
}

test "a horseshoe doesn't enclose the post when its inner string passes over the tip" {
  outside = level(40.0, [(-20, 20), (-20, -20), (20, -20), (20, 20)])
  inside = level(0.0, [(10, 20), (10, -10), (-10, -10), (-10, 20)])
  expect turns_round_post(outside + inside) == 0
  expect not encloses(outside + inside, post)
}
