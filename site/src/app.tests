import test_tabs { css, open_tab, role, wait }
import ./rides { start_ride }

with test_tabs

test "the title says what each catch is worth, and the rehearsal's throws aren't the player's" {
  tab = open_tab("/")
  tab.set_frame_rate(10)
  expect tab.texts(css(".title dd")) == ["25", "100", "50, 100, 150…"]
  wait(2s)
  tab.press("space")
  expect tab.texts(css(".hud dd")) == ["0", "36"]
  wait(3s)
  expect tab.texts(css(".hud dd")) == ["0", "36"]
}

test "nothing moves or lands while the game is paused" {
  var ride = start_ride()
  ride.throw_at(570.0, 365.0)
  ride.tab.press(each("p", "escape"))
  expect ride.tab.is_visible(role(:dialog, "Paused"))
  progress = ride.tab.attribute(css("progress"), "value")
  wait(4s)
  expect ride.figures() == ["0", "35"]
  expect ride.tab.attribute(css("progress"), "value") == progress
  ride.tab.click("Roll on")
  ride.pass(3.0)
  expect ride.figures() == ["100", "35"]
}

test "leaving in the middle of a twirl pauses the game, and keeps the necklace" {
  var ride = start_ride()
  ride.tab.key_down("space")
  ride.pass(0.5)
  ride.tab.hide()
  ride.tab.show()
  ride.tab.key_up("space")
  ride.tab.click("Roll on")
  expect ride.figures() == ["0", "36"]
  ride.throw_at(570.0, 365.0)
  ride.pass(3.0)
  expect ride.figures() == ["100", "35"]
}

test "Space throws even when the pause button has the focus" {
  ride = start_ride()
  ride.tab.click("Pause")
  ride.tab.press("escape")
  expect ride.tab.is_focused("Pause")
  ride.tab.press("space")
  expect ride.figures() == ["0", "35"]
  expect not ride.tab.is_visible(role(:dialog, "Paused"))
}

test "starting over clears the street, the score and the advice" {
  var ride = start_ride()
  ride.throw_at(570.0, 365.0)
  ride.pass(3.0)
  ride.tab.click("Pause")
  ride.tab.click("Start over")
  ride.pass(0.5)
  expect ride.figures() == ["0", "36"]
  expect ride.advice() == "Point at a gold-tipped post. Press and hold to twirl."
}

test "the sound can be turned off by its button or by M, and stays off" {
  tab = start_ride().tab
  expect tab.attribute("Sound", "aria-pressed") == "true"
  if each(true, false) { tab.click("Sound") } else { tab.press("m") }
  tab.reload()
  tab.click("Start the parade")
  expect tab.attribute("Sound", "aria-pressed") == "false"
  expect tab.texts(css(".hud dd")) == ["0", "36"]
}
