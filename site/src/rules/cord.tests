import math { tau }
import ./ironwork
import ./street

const railing = street.balconies[0].railing
const post = railing.post_at(railing.posts[0])

// Lets an open, level loop fall from above the posts for four seconds.
fn dropped_at(x: F64, z: F64) -> Cord {
  radius = length / tau
  var cord = Cord(List.filled_by(bead_count, i => {
    angle = tau * F64(i) / F64(bead_count)
    Vector { x: x + radius * angle.cos(), y: post.tip - 30.0, z: z + radius * angle.sin() }
  }))

  for _ in 0..4 * 480 { cord.step(cord.surroundings(), 2.0) }
  cord
}

test "a loop that falls over a post stays round it" {
  expect ironwork.encloses(dropped_at(post.x + 10.0, 8.0).points, post)
}

test "a loop that falls evenly across the rail hangs there" {
  cord = dropped_at(post.x + 50.0, 0.0)
  expect ironwork.lies_over(cord.points, railing)
  expect not ironwork.encloses(cord.points, post)
}

test "a loop that only brushes the rail slides off, and ends on the pavement" {
  cord = dropped_at(post.x + 50.0, 28.0)
  expect not ironwork.lies_over(cord.points, railing)
  expect cord.points.all(point => street.ground - 30.0 < point.y < street.ground)
}

test "wherever a loop falls, each bead stays beside its neighbors" (along: i8, out: i8) {
  cord = dropped_at(post.x + F64(along), F64(out) / 8.0)
  for i, point in cord.points {
    expect point.distance_to(cord.points[(i + 1) % bead_count]).is_near(spacing, 0.5)
  }
}
