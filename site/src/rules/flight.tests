import ./twirl { Twirl }

const thrown = Twirl { seconds: 0.8 }.shape().map(bead => bead + Vector { y: 500.0, z: 200.0 })

test "a flight starts from just where the beads were" {
  for i, point in Flight(thrown, Vector { x: 400.0, y: 150.0 }).points() {
    expect point.distance_to(thrown[i]) < 1e-6
  }
}

test "a flight ends over an aim in open air, sinking straight down" (x: u8, y: u8) {
  aim = Vector { x: 300.0 - F64(x) * 4.0, y: F64(y) * 2.5 }
  var flight = Flight(thrown, aim)
  flight.advance(2.0)
  expect flight.is_over()
  expect vector.middle_of(flight.points()).distance_to(aim + Vector { y: -52.0, z: 12.0 }) < 1e-6
  velocity = flight.velocity()
  expect velocity.x == 0.0 and velocity.z == 0.0 and velocity.y > 0.0
}

test "the loop keeps its shape in the air" {
  var flight = Flight(thrown, Vector { x: 400.0, y: 150.0 })
  flight.advance(0.3)
  expect not flight.is_over()
  points = flight.points()
  for (a, b) in [(0, 14), (7, 21), (3, 4)] {
    expect points[a].distance_to(points[b]).is_near(thrown[a].distance_to(thrown[b]), 1e-6)
  }
}

test "a throw at a railing's face arrives below the rail, and one at the rail arrives above it" {
  expect arrival_height(Vector { x: 500.0, y: 395.0 }) == 343.0
  expect arrival_height(Vector { x: 500.0, y: 440.0 }) == 410.0
  expect arrival_height(Vector { x: 500.0, y: 540.0 }) == 488.0
}
