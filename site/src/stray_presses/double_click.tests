import test_tabs { BrowserTab, css, wait }
import ../rides { Device, Ride, lift_up, open_title, press_at, start_ride }

with test_tabs

test "a double click or a double tap on Start the parade costs no necklace" {
  set_time_limit(120s)
  is_touch = each(false, true)
  tab = open_title(is_touch: is_touch)
  if is_touch {
    tab.resize(390, 800)
    button = tab.bounding_box("Start the parade")
    tab.tap("Start the parade")
    wait(150ms)
    tab.finger_down(css("canvas"), button.x + button.width / 2.0, button.y + button.height / 2.0)
    tab.finger_up()
  } else {
    tab.double_click("Start the parade")
  }

  wait(3s)
  expect Ride { tab }.figures() == ["0", "36"]

  // Space couldn't throw if the rider were still twirling for the pointer.
  tab.press("space")
  expect Ride { tab }.figures() == ["0", "35"]
}

test "a double click that starts another ride costs no necklace" {
  set_time_limit(120s)
  button = each("Start over", "Ride again", "Next night")
  var ride = start_ride()
  if button == "Start over" { ride.tab.click("Pause") } else { ride.skip_to_end() }
  ride.tab.double_click(button)
  ride.pass(3.0)
  expect ride.figures() == ["0", "36"]
}

test "a double click on Roll on, or outside the pause panel, costs no necklace" {
  set_time_limit(120s)
  var ride = start_ride()
  ride.throw_at(300.0, 200.0)
  ride.tab.click("Pause")
  if each(true, false) {
    ride.tab.double_click("Roll on")
  } else {
    ride.tab.point_at(css("dialog"), -100.0, 0.0)
    ride.tab.double_click(css("dialog"))
  }

  ride.pass(3.0)
  expect ride.figures() == ["0", "35"] and not ride.tab.is_visible("Roll on")
}

test "the second half of a double click throws nothing, however long it's held" {
  tab = open_title()
  tab.click("Start the parade")
  var ride = Ride { tab }
  ride.pass(0.2)
  tab.pointer_down()
  ride.pass(1.0)
  tab.pointer_up()
  expect ride.figures() == ["0", "36"]
  tab.pointer_down()
  tab.pointer_up()
  expect ride.figures() == ["0", "35"]
}

test "a press further away, or Space, twirls as soon as a ride starts or resumes" {
  set_time_limit(120s)
  var ride = start_ride()
  ride.throw_at(670.0, 365.0)
  ride.pass(3.0)
  expect ride.figures() == ["100", "35"]
  ride.tab.click("Pause")
  ride.tab.click("Roll on")
  ride.tab.key_down("space")
  ride.pass(1.0)
  ride.tab.key_up("space")
  expect (ride.figures()[1], ride.advice()) == ("34", "Wide open!")
}

// Everything that a click or a tap can start or resume a ride by.
type Way = title | roll_on | outside_pause | start_over | ride_again | next_night | from_tour

// Goes to the screen that has this way in. Returns the panel that's there, and a place to press.
fn go_to(tab: BrowserTab, way: Way) -> (Text, F64, F64) {
  if way != :title { tab.click("Start the parade") }
  if way is :roll_on | :outside_pause | :start_over { tab.click("Pause") }
  if way is :ride_again | :next_night | :from_tour { Ride { tab }.skip_to_end() }
  if way == :from_tour { tab.click("Stroll back down the street") }
  (panel, label) = match way {
    :title => ("section.title", "Start the parade")
    :roll_on => ("dialog", "Roll on")
    :outside_pause => return (css("dialog"), 60.0, 380.0)
    :start_over => ("dialog", "Start over")
    :ride_again => ("dialog", "Ride again")
    :next_night => ("dialog", "Next night")
    :from_tour => ("header", "Ride again")
  }

  // The middle of the tour's button is where Sound and Pause will be, but its left end isn't.
  button = tab.bounding_box(label)
  (css(panel), (button.x + 12.0).round(), (button.y + button.height / 2.0).round())
}

test "however a click starts a ride, just the presses in half a second and 30 pixels do nothing" {
  set_time_limit(120s)
  (way, device) = (each(Way.all), each(Device.all))
  tab = open_title(is_touch: device == :finger)
  tab.resize(600, 760)
  tab.set_frame_rate(4)

  // Otherwise a panel may still be sliding in, and the click lands a little off its mark.
  tab.set_reduced_motion(true)
  (panel, x, y) = go_to(tab, way)
  press_at(tab, device, panel, x, y)
  lift_up(tab, device)
  var left = 36
  for (later, across, down, throws) in [
    (0ms, -10.0, 0.0, false),
    (0ms, -31.0, 0.0, true),
    (200ms, -18.0, 24.0, false),
    (0ms, -22.0, 22.0, true),
    (290ms, -29.0, 0.0, false),
    (20ms, -29.0, 0.0, true),
  ] {
    wait(later)
    press_at(tab, device, css("canvas"), x + across, y + down)
    lift_up(tab, device)
    if throws { left -= 1 }
    expect (across, down, Ride { tab }.figures()[1]) == (across, down, "{left}")
  }
}

test "a click that didn't resume the ride holds up no press" {
  ride = start_ride()
  ride.tab.click("Pause")
  ride.tab.click(css("dialog h2"))
  ride.tab.press("escape")
  for left in ["35", "34"] {
    ride.tab.pointer_down()
    ride.tab.pointer_up()
    expect ride.figures()[1] == left
  }
}

test "a click throws at once if it was a key that started the ride" {
  tab = open_title()
  tab.click("Sunday")
  tab.press("tab")
  tab.press("enter")
  expect Ride { tab }.figures() == ["0", "36"]
  tab.pointer_down()
  tab.pointer_up()
  expect Ride { tab }.figures() == ["0", "35"]
}
