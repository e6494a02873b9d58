import math { pi, tau }

const railing = Railing { left: -100.0, right: 100.0, rail: 50.0, posts: [0.0] }
const post = railing.post_at(0.0)

// A level loop through these (x, z) corners.
fn level(y: F64, corners: [(Int, Int)]) -> List<Vector> {
  corners.map(((x, z)) => Vector { x: F64(x), y, z: F64(z) })
}

fn square(x: Int, y: F64) -> List<Vector> {
  level(y, [(x - 20, -20), (x + 20, -20), (x + 20, 20), (x - 20, 20)])
}

test "a loop round the post encloses it, whichever way it's strung" {
  expect encloses(square(0, 40.0), post)
  expect encloses(square(0, 40.0).reversed(), post)
}

test "a loop beside the post only lies over the rail" {
  for x in [-21, 21] {
    expect not encloses(square(x, 40.0), post)
    expect lies_over(square(x, 40.0), railing)
  }
}

test "a loop above the tip or below the rail holds nothing" {
  for y in [5.0, 51.0, 600.0] {
    expect not encloses(square(0, y), post)
    expect not lies_over(square(0, y), railing)
  }
}

test "a loop past the end of the rail, or in front of it, isn't over it" {
  expect not lies_over(square(121, 40.0), railing)
  expect not lies_over(square(-121, 40.0), railing)
  expect not lies_over(level(40.0, [(-20, 5), (20, 5), (0, 30)]), railing)
}

test "a loop that's folded round the post like a horseshoe doesn't enclose it" {
  outside = [(-20, 20), (-20, -20), (20, -20), (20, 20)]
  inside = [(10, 20), (10, -10), (-10, -10), (-10, 20)]
  expect not encloses(level(40.0, outside[..] + inside), post)
}

test "a figure of eight encloses a post that's in one of its lobes" {
  eight = level(40.0, [(-10, -10), (-10, 10), (50, -11), (50, 10)])
  expect encloses(eight, post)
  expect not encloses(eight, railing.post_at(60.0))
}

test "a loop that's propped up on the tip doesn't enclose the post" {
  tilted = square(0, 40.0).map(point => Vector { ..point, y: 6.0 + point.x })
  expect not encloses(tilted, post)
}

test "an empty loop holds nothing" { expect not encloses([], post) and not lies_over([], railing) }

// How many times someone who stands at the post turns round, as they follow the string with their
// eyes. It's none if the string runs through the post.
fn turns_round_post(points: [Vector]) -> Int? {
  var angle = 0.0
  for i, from in points {
    to = points[(i + 1) % points.size]
    step = (from.x * to.z - from.z * to.x).atan2(from.x * to.x + from.z * to.z)
    if step.abs() > pi - 1e-9 { return none }
    angle += step
  }

  (angle / tau).round().to_int()
}

test "a level loop encloses the post just when it winds round it" (corners: List<(i8, i8)>) {
  // Odd numbers keep the corners off the post itself.
  points = level(40.0, corners.map(((x, z)) => (2 * Int(x) + 1, 2 * Int(z) + 1)))
  turns = turns_round_post(points) else return
  expect encloses(points, post) == (turns != 0)
}
