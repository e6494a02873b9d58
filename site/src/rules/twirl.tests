test "the loop stretches, twists, opens and closes, and then goes round again" {
  stages = [0.2, 0.45, 0.7, 1.0, 1.3, 1.65, 2.3].map(seconds => Twirl { seconds }.stage())
  expect stages == [:stretching, :twisted, :opening, :open, :closing, :twisted, :open]
}

test "at rest the necklace hangs below the hand" {
  points = Twirl {}.shape()
  expect points[0].distance_to(hand_at_rest) < 0.01
  expect points[14].y - points[0].y > 80.0
}

test "at its widest the loop is a level circle" {
  points = Twirl { seconds: 1.0 }.shape()
  middle = vector.middle_of(points)
  for point in points {
    expect point.distance_to(middle).is_near(31.2, 0.5)
    expect point.y.is_near(middle.y, 4.0)
  }
}

test "when it's shut the loop is a figure of eight" {
  points = Twirl { seconds: 1.65 }.shape()
  near_the_hand = points[2] - points[26]
  at_the_far_end = points[12] - points[16]
  expect near_the_hand.dot(at_the_far_end) < 0.0
}

test "the beads stay evenly strung all through a twirl" (milliseconds: u16) {
  points = Twirl { seconds: F64(milliseconds) / 1000.0 }.shape()
  for i, point in points {
    expect point.distance_to(points[(i + 1) % bead_count]).is_near(cord.spacing, 1.5)
  }
}
