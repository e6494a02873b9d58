import test_tabs { css }
import ./rides { Ride, start_ride }

with test_tabs

test "a throw at the wrong moment gets advice that fits it" {
  var ride = start_ride()
  expect ride.advice() == "Point at a gold-tipped post. Press and hold to twirl."
  for (seconds, advice) in [
    (0.1, "Keep holding. The loop needs a moment to open."),
    (0.7, "A little early. Let go while the ring is gold."),
    (1.0, "Wide open!"),
    (1.3, "A little late. Let go while the ring is gold."),
    (1.6, "That loop was twisted shut. Let go while the ring is gold."),
  ] {
    ride.point_at(300.0, 100.0)
    ride.tab.pointer_down()
    ride.pass(seconds)
    ride.tab.pointer_up()
    expect ride.advice() == advice
  }
}

test "a ringer and its links are each announced and scored" {
  set_time_limit(120s)
  var ride = start_ride()
  ride.throw_at(670.0, 365.0)
  ride.pass(2.2)
  expect ride.advice()
    == "A ringer at Café Lagniappe! Throw at its sparkling tail to start a chain."
  ride.throw_at(670.0, 445.0)
  ride.pass(3.0)
  expect (ride.advice(), ride.figures()[0]) == ("A chain of 2 at Café Lagniappe!", "150")
  ride.throw_at(670.0, 555.0)
  ride.pass(3.0)
  expect (ride.advice(), ride.figures()[0]) == ("A chain of 3 at Café Lagniappe!", "250")
}

// Whether the last bulb on the first balcony is lit.
fn is_lit(ride: Ride) -> Bool {
  [-4.0, 0.0, 4.0].any(
    off => ride.tab.color_at(css("canvas"), ride.across(750.0) + off, 450.0).g > 230
  )
}

test "a drape lights its balcony, until a link drags it off and takes its points" {
  set_time_limit(120s)
  var ride = start_ride()
  expect not is_lit(ride)
  ride.throw_at(620.0, 365.0)
  ride.pass(2.5)
  expect (ride.advice(), ride.figures()[0])
    == ("Draped over the rail at Café Lagniappe. For a ringer, follow a post as it passes.", "25")
  expect is_lit(ride)
  ride.throw_at(620.0, 445.0)
  ride.pass(4.0)
  expect ride.advice() == "A necklace slipped off at Café Lagniappe. Hang your chains from ringers."
  expect ride.figures() == ["0", "34"]
  expect not is_lit(ride)
}

test "the last necklace is announced, and no more can be thrown" {
  set_time_limit(120s)
  ride = start_ride()
  ride.point_at(200.0, 600.0)
  for _ in 0..35 { ride.tab.press("space") }
  expect (ride.figures()[1], ride.advice())
    == ("1", "Keep holding. The loop needs a moment to open.")
  for _ in 0..2 {
    ride.tab.press("space")
    expect (ride.figures()[1], ride.advice()) == ("0", "That was your last throw.")
  }
}
