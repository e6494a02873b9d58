import test_tabs { css }
import ./rides { start_ride }

with test_tabs

test "holding the button and letting go at a post scores a ringer, once it has settled" {
  var ride = start_ride()
  expect ride.figures() == ["0", "36"]
  ride.throw_at(570.0, 365.0)
  ride.pass(0.8)
  expect ride.figures() == ["0", "35"]
  ride.pass(2.0)
  expect ride.figures() == ["100", "35"]
  ride.pass(2.0)
  expect ride.figures() == ["100", "35"]
}

test "the sight turns gold just while the loop is open" {
  var ride = start_ride()
  ride.tab.point_at(css("canvas"), 200.0, 60.0)
  ride.tab.pointer_down()
  for (seconds, blue) in [(0.5, 214), (0.5, 51), (0.6, 214), (0.7, 51)] {
    ride.pass(seconds)
    expect ride.tab.color_at(css("canvas"), 200.0, 60.0).b == blue
  }
}

test "Space throws at the sight, and a held key's repeats don't restart the twirl" {
  var ride = start_ride()
  ride.tab.key_down("space")
  ride.pass(0.7)
  ride.tab.key_repeat("space")
  ride.pass(0.3)
  ride.point_at(586.0, 365.0)
  ride.tab.key_up("space")
  ride.pass(3.0)
  expect ride.figures() == ["100", "35"]
}

test "the arrows move the sight, which stops at the window's edge" {
  var ride = start_ride()
  ride.tab.point_at(css("canvas"), 200.0, 60.0)
  ride.tab.key_down("right")
  ride.pass(2.0)
  ride.tab.key_up("right")
  expect ride.tab.color_at(css("canvas"), 999.0, 60.0).b == 214
  ride.tab.key_down("down")
  ride.pass(2.0)
  expect ride.tab.color_at(css("canvas"), 999.0, 759.0).b == 214
}

test "a click in the middle of a twirl with Space throws nothing" {
  var ride = start_ride()
  ride.tab.key_down("space")
  ride.tab.click(css("canvas"))
  expect ride.figures() == ["0", "36"]
  ride.tab.key_up("space")
  expect ride.figures() == ["0", "35"]
}

test "the right button doesn't throw, and nor does Space with Ctrl" {
  var ride = start_ride()
  ride.pass(1.0)
  ride.tab.right_click(css("canvas"))
  ride.tab.press("ctrl+space")
  expect ride.figures() == ["0", "36"]
  ride.tab.press("space")
  expect ride.figures() == ["0", "35"]
}

test "a second finger neither aims nor throws" {
  var ride = start_ride(is_touch: true)
  ride.tab.finger_down(css("canvas"), 630.0, 365.0)
  ride.pass(1.0)
  ride.tab.finger_down(css("canvas"), 100.0, 600.0, finger: 2)
  ride.tab.finger_move(css("canvas"), 120.0, 620.0, finger: 2)
  ride.tab.finger_up(finger: 2)
  expect ride.figures() == ["0", "36"]
  ride.tab.finger_up()
  ride.pass(3.0)
  expect ride.figures() == ["100", "35"]
}

test "a touch that's interrupted keeps the necklace, and the next touch works" {
  var ride = start_ride(is_touch: true)
  ride.tab.finger_down(css("canvas"), 630.0, 365.0)
  ride.pass(0.5)
  ride.tab.cancel_touch()
  expect ride.figures() == ["0", "36"]
  ride.tab.tap(css("canvas"))
  expect ride.figures() == ["0", "35"]
}
