import test_tabs { BrowserTab, becomes_true, css, wait }
import ../rides { Device, Ride, lift_up, press_at, shows_results, start_ride, stroll_back }

with test_tabs

fn shows_tour(tab: BrowserTab) -> Bool { tab.is_visible("Previous balcony") }

test "a press that was meant for one more throw doesn't wipe the ride" {
  set_time_limit(120s)
  var ride = start_ride()
  ride.roll_on(75.0)
  ride.throw_at(5080.0, 365.0)
  ride.pass(1.5)
  ride.throw_at(5080.0, 445.0)
  expect becomes_true(15s, () => shows_results(ride.tab))
  expect ride.tab.texts(css("dialog .score")) == ["150 points"]

  wait(300ms)
  press_at(ride.tab, :mouse, css("dialog"), 460.0, 535.0)
  wait(2s)
  ride.tab.pointer_up()
  expect ride.tab.texts(css("dialog .score")) == ["150 points"]

  ride.tab.pointer_down()
  ride.tab.pointer_up()
  expect ride.figures() == ["0", "36"]
}

test "the results take no key at first, but don't wait when they're opened again" {
  set_time_limit(120s)
  tab = start_ride().tab
  Ride { tab }.skip_to_end(until: :shown)
  for key in ["space", "enter", "escape"] {
    wait(300ms)
    tab.press(key)
    expect shows_results(tab)
  }

  wait(1100ms)
  tab.press("enter")
  expect shows_tour(tab)
  tab.click(css(".total"))
  expect shows_results(tab)
  tab.press("escape")
  expect shows_tour(tab)
}

test "on a phone, the results take no tap at first" {
  set_time_limit(120s)
  ride = start_ride(is_touch: true)
  ride.tab.resize(390, 800)
  ride.skip_to_end(until: :shown)
  wait(1s)
  tap = Press.pointer(:finger, :ride_button)
  press_down(ride.tab, tap, places_of_targets(ride.tab))
  let_go(ride.tab, tap)
  expect shows_results(ride.tab)
  wait(1s)
  ride.tab.tap("Ride again")
  expect ride.figures() == ["0", "36"]
}

test "a button that's still held at the end of the street doesn't jam the next ride" {
  set_time_limit(120s)
  var ride = start_ride()
  ride.skip_to_end(until: :chosen)
  ride.tab.key_down("space")
  wait(10s)
  ride.tab.key_up("space")
  ride.tab.click("Ride again")
  ride.throw_at(570.0, 365.0)
  expect ride.figures() == ["0", "35"]
}

test "Space that's still held at the end of the street doesn't close the results" {
  set_time_limit(120s)
  ride = start_ride()
  ride.skip_to_end(until: :chosen)
  ride.tab.key_down("space")
  expect becomes_true(15s, () => ride.tab.is_visible("Stroll back down the street"))
  ride.tab.key_repeat("space")
  wait(1.5s)
  ride.tab.key_repeat("space")
  ride.tab.key_up("space")
  expect ride.tab.is_visible("Just Along for the Ride")
  ride.tab.press("space")
  expect ride.tab.texts(css(".guide h2")) == ["Not a bead in sight"]
}

type Target = stroll_button | ride_button | next_button | outside
type Press = key(Text) | pointer(Device, Target)

// When a press begins. One that's `before` the results is held from the ride.
type Start = before | at_once | at_last_moment

// Where each target is in the window, in the order of `Target.all`.
fn places_of_targets(tab: BrowserTab) -> List<(F64, F64)> {
  tab.bounding_boxes(css("dialog button")).map(box => (box.x + 40.0, box.y + 20.0)) + [(4.0, 200.0)]
}

fn press_down(tab: BrowserTab, press: Press, places: [(F64, F64)]) {
  match press {
    :key(key) => tab.key_down(key)
    :pointer(device, target) => {
      (x, y) = places[Int(target)]
      press_at(tab, device, css(if shows_results(tab) { "dialog" } else { "canvas" }), x, y)
    }
  }
}

fn let_go(tab: BrowserTab, press: Press) {
  match press {
    :key(key) => tab.key_up(key)
    :pointer(device, _) => lift_up(tab, device)
  }
}

// A held key repeats, and a later press of something else mustn't vouch for an early one.
fn let_go_late(tab: BrowserTab, press: Press) {
  if press is :key(key) { tab.key_repeat(key) }
  tab.key_down("alt")
  if press is :key(key) { tab.key_repeat(key) }
  tab.key_up("alt")
  if press is :pointer(:mouse, _) { tab.finger_down(css("dialog h2"), 10.0, 10.0) }
  let_go(tab, press)
  if press is :pointer(:mouse, _) { tab.cancel_touch() }
}

test "any press does nothing if it begins before the wait is over, and works if it begins after" {
  set_time_limit(120s)
  press = if each(true, false) {
    Press.key(each("space", "enter", "escape"))
  } else {
    Press.pointer(each(Device.all), each(Target.all))
  }

  tab = start_ride(is_touch: true).tab
  tab.resize(340, 600)
  tab.set_frame_rate(4)
  Ride { tab }.skip_to_end(until: :shown)
  places = places_of_targets(tab)
  wait(2s)
  tab.click("Ride again")
  for start in Start.all {
    Ride { tab }.skip_to_end(until: :chosen)
    if start == :before {
      press_down(tab, press, places)

      // Enter and Escape pause the ride.
      if tab.is_visible("Roll on") { tab.click("Roll on") }
    }

    expect becomes_true(15s, () => shows_results(tab))
    if start == :at_once {
      for _ in 0..3 {
        press_down(tab, press, places)
        let_go(tab, press)
        expect shows_results(tab)
      }

      press_down(tab, press, places)
    }

    wait(1400ms)
    if start == :at_last_moment { press_down(tab, press, places) }
    expect tab.is_disabled(stroll_back)
      and tab.is_disabled("Ride again")
      and tab.is_disabled("Next night")
    wait(100ms)
    let_go_late(tab, press)
    expect tab.is_focused(stroll_back)
      and tab.is_enabled("Ride again")
      and tab.is_enabled("Next night")

    press_down(tab, press, places)
    let_go(tab, press)
    if press is not :pointer(_, :ride_button | :next_button) {
      expect shows_tour(tab)
      tab.click("Ride again")
    }

    expect tab.texts(css(".hud dd")) == ["0", "36", "0"]
  }
}
