import test_tabs { BrowserTab, becomes_true, css, wait }
import ./rides { start_ride }

with test_tabs

const stroll = "Stroll back down the street"

fn shows_results(tab: BrowserTab) -> Bool { tab.is_visible(stroll) }
fn shows_tour(tab: BrowserTab) -> Bool { tab.is_visible("Previous balcony") }

// Returns in the frame that opens the results.
fn skip_to_results(tab: BrowserTab) {
  tab.click("Pause")
  tab.click("Skip to the end")
  expect becomes_true(15s, () => shows_results(tab))
}

test "a press that was meant for one more throw doesn't wipe the ride" {
  set_time_limit(120s)
  var ride = start_ride()
  ride.tab.resize(100, 76)  // A small window is quicker to draw.
  ride.pass(74.0)
  ride.tab.resize(1000, 760)
  ride.pass(1.0)
  ride.throw_at(5080.0, 365.0)
  ride.pass(1.5)
  ride.throw_at(5080.0, 445.0)
  expect becomes_true(15s, () => shows_results(ride.tab))
  expect ride.tab.texts(css("dialog .score")) == ["150 points"]

  wait(300ms)
  button = ride.tab.bounding_box("Ride again")
  ride.tab.point_at("Ride again", 460.0 - button.x, 535.0 - button.y)
  ride.tab.pointer_down()
  wait(2s)
  ride.tab.pointer_up()
  expect ride.tab.texts(css("dialog .score")) == ["150 points"]

  ride.tab.pointer_down()
  ride.tab.pointer_up()
  expect ride.figures() == ["0", "36"]
}

test "the results take no key at first, but don't wait when they're opened again" {
  set_time_limit(120s)
  tab = start_ride().tab
  skip_to_results(tab)
  for key in ["space", "enter", "escape"] {
    wait(300ms)
    tab.press(key)
    expect shows_results(tab)
  }

  wait(1100ms)
  tab.press("enter")
  expect shows_tour(tab)
  tab.click(css(".total"))
  expect shows_results(tab)
  tab.press("escape")
  expect shows_tour(tab)
}

test "on a phone, the results take no tap at first" {
  set_time_limit(120s)
  ride = start_ride(is_touch: true)
  ride.tab.resize(390, 800)
  skip_to_results(ride.tab)
  wait(1s)
  ride.tab.finger_down("Ride again", 50.0, 20.0)
  ride.tab.finger_up()
  expect shows_results(ride.tab)
  wait(1s)
  ride.tab.tap("Ride again")
  expect ride.figures() == ["0", "36"]
}
