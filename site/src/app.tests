import test_tabs { becomes_true, css, open_tab, role, wait }
import ./rides { start_ride }
import ./rules/wishes { Night }

with test_tabs

test "the title says what each catch is worth, and the rehearsal's throws aren't the player's" {
  tab = open_tab("/")
  tab.set_frame_rate(10)
  expect tab.texts(css(".title dd")) == ["25", "100", "50, 100, 150…"]
  wait(2s)
  tab.press("space")
  expect tab.texts(css(".hud dd")) == ["0", "36", "0"]
  wait(3s)
  expect tab.texts(css(".hud dd")) == ["0", "36", "0"]
}

test "README.md's example scores a ringer, for a quick player or a slow one" {
  set_time_limit(120s)
  (finding_post, holding) = each((0.5, 0.9), (4.0, 1.1))
  var ride = start_ride()
  ride.pass(finding_post)
  ride.point_at(670.0, 365.0)
  ride.tab.pointer_down()
  ride.pass(holding)
  ride.point_at(670.0, 365.0)
  ride.tab.pointer_up()
  expect ride.advice() == "Wide open!"
  ride.pass(3.0)
  expect ride.figures() == ["100", "35"]
    and ride.advice().starts_with("A ringer at Café Lagniappe!")
}

test "nothing moves or lands while the game is paused" {
  set_time_limit(120s)
  var ride = start_ride()
  ride.throw_at(570.0, 365.0)
  ride.tab.press(each("p", "escape"))
  expect ride.tab.is_visible(role(:dialog, "Paused"))
  progress = ride.tab.attribute(css("progress"), "value")
  wait(4s)
  expect ride.figures() == ["0", "35"]
  expect ride.tab.attribute(css("progress"), "value") == progress
  ride.tab.click("Roll on")
  ride.pass(3.0)
  expect ride.figures() == ["100", "35"]
}

test "leaving in the middle of a twirl pauses the game, and keeps the necklace" {
  var ride = start_ride()
  ride.tab.key_down("space")
  ride.pass(0.5)
  ride.tab.hide()
  ride.tab.show()
  ride.tab.key_up("space")
  ride.tab.click("Roll on")
  expect ride.figures() == ["0", "36"]
  ride.throw_at(570.0, 365.0)
  ride.pass(3.0)
  expect ride.figures() == ["100", "35"]
}

test "a button that's held through a pause throws nothing, and the next throw works" {
  var ride = start_ride()
  ride.point_at(670.0, 365.0)
  ride.tab.pointer_down()
  ride.pass(0.5)
  ride.tab.press("p")
  ride.tab.press("escape")
  ride.pass(0.5)
  ride.tab.pointer_up()
  expect ride.figures() == ["0", "36"]
  ride.throw_at(670.0, 365.0)
  ride.pass(3.0)
  expect ride.figures() == ["100", "35"]
}

test "Space throws even when the pause button has the focus" {
  ride = start_ride()
  ride.tab.click("Pause")
  ride.tab.press("escape")
  expect ride.tab.is_focused("Pause")
  ride.tab.press("space")
  expect ride.figures() == ["0", "35"]
  expect not ride.tab.is_visible(role(:dialog, "Paused"))
}

test "starting over clears the street, the score and the advice" {
  var ride = start_ride()
  ride.throw_at(570.0, 365.0)
  ride.pass(3.0)
  ride.tab.click("Pause")
  ride.tab.click("Start over")
  ride.pass(0.5)
  expect ride.figures() == ["0", "36"]
  expect ride.advice() == "Point at a gold-tipped post. Press and hold to twirl."
}

test "the sound can be turned off by its button or by M, and stays off" {
  tab = start_ride().tab
  expect tab.attribute("Sound", "aria-pressed") == "true"
  if each(true, false) { tab.click("Sound") } else { tab.press("m") }
  tab.reload()
  tab.click("Start the parade")
  expect tab.attribute("Sound", "aria-pressed") == "false"
  expect tab.texts(css(".hud dd")) == ["0", "36", "0"]
}

test "every screen's controls fit a small phone, either way up" {
  set_time_limit(120s)
  (width, height) = each((340, 600), (640, 340))
  tab = open_tab("/")
  tab.set_frame_rate(4)
  tab.resize(width, height)

  // Records make the title and the results as long as they can be.
  records = Night.all.map(night => `["` + night.name + `",{"wishes":14,"score":4800}]`).join(",")
  tab.store(:local, "night-records", `{"by_night":[` + records + "]}")
  tab.store(:local, "best-score", "4800")
  expect tab.count(css(".nights small", text: "14 wishes 4,800 points")) == 5
  expect not tab.overflows_horizontally(css(".title, .nights label"))
  for step in [
    "Start the parade",
    "Pause",
    "Skip to the end",
    "Stroll back down the street",
    "Ride again",
  ] {
    expect becomes_true(15s, () => tab.is_visible(step) and tab.is_enabled(step))
    wait(500ms)
    for box in tab.bounding_boxes(css("button, input")) {
      expect box.x >= 0.0 and box.x + box.width <= F64(width)
      expect box.y >= 0.0 and box.y + box.height <= F64(height)
    }

    tab.click(step)
  }
}

test "the title stands still for someone who has asked for less motion" {
  is_calm = each(true, false)
  tab = open_tab("/")
  tab.set_frame_rate(10)
  tab.resize(1000, 760)
  tab.set_reduced_motion(is_calm)
  wait(500ms)
  before = [500.0, 600.0, 700.0, 800.0].map(x => tab.color_at(css("canvas"), x, 330.0))
  wait(1s)
  after = [500.0, 600.0, 700.0, 800.0].map(x => tab.color_at(css("canvas"), x, 330.0))
  expect (before == after) == is_calm
}

test "nothing breaks, whatever is pressed" {
  set_time_limit(120s)
  tab = open_tab("/")
  tab.set_frame_rate(4)
  tab.resize(500, 400)
  tab.run_random_steps(40)
}
