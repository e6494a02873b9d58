// Granting a wish on the page. rules/wishes.tests tries each wish by the rules alone.
import test_tabs
import ./rides { start_ride }

with test_tabs

test "the same chain grants Saturday's wish but not Friday's, and scores the same" {
  set_time_limit(120s)
  (night, wishes) = each(("Saturday", "1"), ("Friday", "0"))
  var ride = start_ride(night: night)
  for y in [365.0, 445.0] {
    ride.throw_at(670.0, y)
    ride.pass(3.0)
  }

  expect ride.standing() == ["150", "0"]
  ride.throw_at(670.0, 535.0)
  ride.pass(3.0)
  expect ride.standing() == ["250", wishes]
}

test "only a purple necklace that scores grants something purple" {
  set_time_limit(120s)
  var ride = start_ride(night: "Lundi Gras")
  ride.throw_at(300.0, 200.0)
  for _ in 0..3 { ride.throw_at(670.0, 365.0) }
  ride.pass(3.0)
  expect ride.standing() == ["300", "0"]
  ride.throw_at(670.0, 365.0)
  ride.pass(3.0)
  expect ride.standing() == ["400", "1"]
}
