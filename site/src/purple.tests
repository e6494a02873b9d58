// Asking for a purple necklace. What the rider holds is read from the canvas.
import test_tabs { css, wait }
import ./rides { Ride, color_of, open_title, start_ride }
import ./rules/camera { Camera, Viewport }

with test_tabs

// The ticket's name for the necklace in the hand, going by its beads 2, 3 and 4.
fn held(edit ride: Ride) -> Text {
  ride.pass(0.1)
  canvas = ride.tab.bounding_box(css("canvas"))
  camera = Camera(Viewport { width: canvas.width, height: canvas.height }, 0.0, 0.3)
  colors = [585.0, 592.0, 599.0].map(y => {
    (across, down) = ((37.0 - camera.left) * camera.scale, (y - camera.top) * camera.scale)
    color_of(ride.tab.color_at(css("canvas"), across, down))?.name else "unknown"
  })

  match colors.join(" ") {
    "green green gold" => "carnival"
    "gold gold gold" => "gold"
    "green pearl green" => "green"
    "pink pearl pink" => "pink"
    "purple gold purple" => "purple-and-gold"
    "aqua aqua aqua" => "aqua"
    "gold gold ruby" => "ruby"
    "pearl pearl pearl" => "pearl"
    "purple gold green" => "green-gold-purple"
    else => colors.join(" ")
  }
}

fn miss(edit ride: Ride) { ride.throw_at(300.0, 200.0) }

// Each is thrown well ahead of the float, so that the sight doesn't cover the hand.
fn expect_in_hand(edit ride: Ride, names: [Str]) {
  for name in names {
    expect held(edit ride) == name
    ride.throw_at(700.0 + 58.0 * ride.seconds, 600.0)
  }
}

test "the title screen mentions V" {
  expect open_title().has_text(css(".title .keys"), "Press V for a purple necklace.")
}

test "V leaves a purple necklace in the hand, however often it's pressed" {
  set_time_limit(120s)
  var ride = start_ride()
  ride.tab.press("v")
  expect held(edit ride) == "carnival"
  miss(edit ride)
  expect held(edit ride) == "gold"
  for _ in 0..3 { ride.tab.press("v") }
  expect held(edit ride) == "purple-and-gold"
  expect ride.figures() == ["0", "35"]
  miss(edit ride)
  expect held(edit ride) == "gold"
}

test "a second purple necklace jumps the queue too, and the others follow in their order" {
  set_time_limit(120s)
  var ride = start_ride(night: "Lundi Gras")
  for _ in 0..2 {
    miss(edit ride)
    ride.tab.press("v")
  }

  expect held(edit ride) == "green-gold-purple"
  ride.throw_at(670.0, 365.0)
  ride.pass(3.0)
  expect ride.tab.texts(css(".hud dd")) == ["100", "33", "1"]
  expect_in_hand(edit ride, ["gold", "green", "pink", "aqua", "ruby", "pearl", "carnival"])
}

test "V does nothing during a twirl or a pause" {
  set_time_limit(120s)
  var ride = start_ride(night: "Lundi Gras")
  miss(edit ride)
  ride.tab.pointer_down()
  ride.pass(0.5)
  ride.tab.press("v")
  ride.pass(0.5)
  ride.point_at(670.0, 365.0)
  ride.tab.pointer_up()
  ride.pass(3.0)
  expect ride.standing() == ["100", "0"]
  expect held(edit ride) == "green"
  ride.tab.click("Pause")
  ride.tab.press("v")
  ride.tab.click("Roll on")
  expect held(edit ride) == "green"
}

test "starting over brings back the usual queue" {
  set_time_limit(120s)
  var ride = start_ride()
  miss(edit ride)
  ride.tab.press("v")
  ride.tab.click("Pause")
  ride.again("Start over")
  expect_in_hand(edit ride, ["carnival", "gold", "green", "pink", "purple-and-gold"])
}
