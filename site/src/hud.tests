import test_tabs { css }
import ./rides { start_ride }

with test_tabs

test "the same chain grants Saturday's wish but not Friday's, and scores the same" {
  set_time_limit(120s)
  (night, wishes) = each(("Saturday", "1"), ("Friday", "0"))
  var ride = start_ride(night: night)
  for y in [365.0, 445.0] {
    ride.throw_at(670.0, y)
    ride.pass(3.0)
  }

  expect ride.standing() == ["150", "0"]
  ride.throw_at(670.0, 535.0)
  ride.pass(3.0)
  expect ride.standing() == ["250", wishes]
}

test "only a purple necklace that scores grants something purple" {
  set_time_limit(120s)
  var ride = start_ride(night: "Lundi Gras")
  ride.throw_at(300.0, 200.0)
  for _ in 0..3 { ride.throw_at(670.0, 365.0) }
  ride.pass(3.0)
  expect ride.standing() == ["300", "0"]
  ride.throw_at(670.0, 365.0)
  ride.pass(3.0)
  expect ride.standing() == ["400", "1"]
}

test "the three figures and both buttons fit across a phone, with a score in the thousands" {
  set_time_limit(120s)
  var ride = start_ride(is_touch: true)
  for _ in 0..10 { ride.throw_at(670.0, 365.0) }
  ride.pass(3.0)
  expect ride.tab.texts(css(".hud dl div")) == ["Score 1,000", "Necklaces 26", "Wishes 0"]
  for width in [340, 390, 441] {
    ride.tab.resize(width, 800)
    var edge = 0.0
    for box in ride.tab.bounding_boxes(css(".hud dl div, .hud button")) {
      expect box.x >= edge
      edge = box.x + box.width
    }

    expect edge <= F64(width) and not ride.tab.overflows_horizontally(css(".hud dl, .hud dl div"))
  }
}
