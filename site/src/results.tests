import test_tabs { css, wait }
import ./rides { lift_up, press_at, start_ride, stroll_back }

with test_tabs

test "three wishes make a Friend of the Krewe, and Friday is the next night after Mardi Gras" {
  set_time_limit(120s)
  var ride = start_ride(night: "Mardi Gras")
  ride.throw_at(670.0, 365.0)
  ride.pass(2.0)
  ride.throw_at(670.0, 445.0)
  ride.pass(3.0)
  expect ride.standing() == ["150", "0"]
  for (x, y) in [(520.0, 365.0), (910.0, 155.0), (1090.0, 155.0)] { ride.throw_at(x, y) }
  ride.pass(4.0)
  expect ride.standing() == ["375", "2"]
  for y in [365.0, 445.0, 535.0] {
    if y > 365.0 { ride.pass(2.0) }
    ride.throw_at(1460.0, y)
  }

  ride.skip_to_end(until: :shown)
  wait(900ms)
  button = ride.tab.bounding_box("Next night")
  press_at(ride.tab, :mouse, css("dialog"), button.x + 40.0, button.y + 20.0)
  lift_up(ride.tab, :mouse)
  expect ride.tab.texts(css("dialog .night, dialog h2, dialog .totals p"))
    == ["Mardi Gras", "Friend of the Krewe", "3 of 14 wishes", "625 points"]
  expect ride.tab.texts(css("dialog button")) == [stroll_back, "Ride again", "Next night"]
  wait(1100ms)
  ride.tab.click("Next night")
  expect ride.tab.texts(css(".hud dd")) == ["0", "36", "0"]
  ride.skip_to_end(until: :shown)
  expect ride.tab.texts(css("dialog .night")) == ["Friday"]
}
