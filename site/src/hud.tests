import test_tabs { css }
import ./rides { start_ride }

with test_tabs

test "the three figures and both buttons fit across a phone, with a score in the thousands" {
  set_time_limit(120s)
  var ride = start_ride(is_touch: true)
  for _ in 0..10 { ride.throw_at(670.0, 365.0) }
  ride.pass(3.0)
  expect ride.tab.texts(css(".hud dl div")) == ["Score 1,000", "Necklaces 26", "Wishes 0"]
  for width in [340, 390, 441] {
    ride.tab.resize(width, 800)
    var edge = 0.0
    for box in ride.tab.bounding_boxes(css(".hud dl div, .hud button")) {
      expect box.x >= edge
      edge = box.x + box.width
    }

    expect edge <= F64(width) and not ride.tab.overflows_horizontally(css(".hud dl, .hud dl div"))
  }
}
