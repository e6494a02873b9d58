// Asking for a purple necklace. What the rider holds is read from the canvas.
import test_tabs { BoundingBox, css, wait }
import ./rides { Ride, color_of, open_title, start_ride }
import ./rules/beads { Color }
import ./rules/camera { Camera, Viewport }

with test_tabs

// README.md's name for the necklace in the hand, going by its beads 2, 3 and 4. They are only in
// these places while it hangs straight down, so a necklace that has a name is not being twirled.
fn held(edit ride: Ride) -> Text {
  ride.pass(0.1)
  canvas = ride.tab.bounding_box(css("canvas"))
  camera = Camera(Viewport { width: canvas.width, height: canvas.height }, 0.0, 0.3)
  colors = [585.0, 592.0, 599.0].map(y => {
    (across, down) = ((37.0 - camera.left) * camera.scale, (y - camera.top) * camera.scale)
    color_of(ride.tab.color_at(css("canvas"), across, down))?.name else "unknown"
  })

  match colors.join(" ") {
    "green green gold" => "carnival"
    "gold gold gold" => "gold"
    "green pearl green" => "green"
    "pink pearl pink" => "pink"
    "purple gold purple" => "purple-and-gold"
    "aqua aqua aqua" => "aqua"
    "gold gold ruby" => "ruby"
    "pearl pearl pearl" => "pearl"
    "purple gold green" => "green-gold-purple"
    else => colors.join(" ")
  }
}

fn miss(edit ride: Ride) { ride.throw_at(300.0, 200.0) }

// Each is thrown well ahead of the float, so that the sight doesn't cover the hand.
fn expect_in_hand(edit ride: Ride, names: [Str]) {
  for name in names {
    expect held(edit ride) == name
    ride.throw_at(700.0 + 58.0 * ride.seconds, 600.0)
  }
}

test "the title screen mentions V" {
  expect open_title().has_text(css(".title .keys"), "Press V for a purple necklace.")
}

test "V leaves a purple necklace in the hand, however often it's pressed" {
  set_time_limit(120s)
  var ride = start_ride()
  ride.tab.press("v")
  expect held(edit ride) == "carnival"
  miss(edit ride)
  expect held(edit ride) == "gold"
  ride.tab.press("shift+v")
  expect held(edit ride) == "gold"
  for _ in 0..3 { ride.tab.press("v") }
  expect held(edit ride) == "purple-and-gold"
  expect ride.figures() == ["0", "35"]
  miss(edit ride)
  expect held(edit ride) == "gold"
}

test "a second purple necklace jumps the queue too, and the others follow in their order" {
  set_time_limit(120s)
  var ride = start_ride(night: "Lundi Gras")
  for _ in 0..2 {
    miss(edit ride)
    ride.tab.press("v")
  }

  expect held(edit ride) == "green-gold-purple"
  ride.throw_at(670.0, 365.0)
  ride.pass(3.0)
  expect ride.tab.texts(css(".hud dd")) == ["100", "33", "1"]
  expect_in_hand(edit ride, ["gold", "green", "pink", "aqua", "ruby", "pearl", "carnival"])
}

test "V does nothing during a twirl or a pause" {
  set_time_limit(120s)
  var ride = start_ride(night: "Lundi Gras")
  miss(edit ride)
  ride.tab.pointer_down()
  ride.pass(0.5)
  ride.tab.press("v")
  ride.pass(0.5)
  ride.point_at(670.0, 365.0)
  ride.tab.pointer_up()
  ride.pass(3.0)
  expect ride.standing() == ["100", "0"]
  expect held(edit ride) == "green"
  ride.tab.click("Pause")
  ride.tab.press("v")
  ride.tab.click("Roll on")
  expect held(edit ride) == "green"
}

test "starting over brings back the usual queue" {
  set_time_limit(120s)
  var ride = start_ride()
  miss(edit ride)
  ride.tab.press("v")
  ride.tab.click("Pause")
  ride.again("Start over")
  expect_in_hand(edit ride, ["carnival", "gold", "green", "pink", "purple-and-gold"])
}

// Asks for purple with the mouse, and rings a post of the balcony that wishes for it.
fn grant_purple_wish() -> Ride {
  var ride = start_ride(night: "Lundi Gras")
  miss(edit ride)
  expect held(edit ride) == "gold"
  ride.tab.click("Purple")
  expect held(edit ride) == "purple-and-gold"
  expect ride.figures() == ["0", "35"]
  ride.throw_at(670.0, 365.0)
  ride.pass(3.0)
  expect ride.tab.texts(css(".hud dd")) == ["100", "34", "1"]
  ride
}

test "the button brings a purple necklace, and the one that was held comes right after it" {
  set_time_limit(120s)
  var ride = grant_purple_wish()
  expect_in_hand(edit ride, ["gold", "green", "pink", "aqua"])
}

test "a ride that asks for purple sets a record, and no other screen has the button" {
  set_time_limit(120s)
  ride = grant_purple_wish()
  tab = ride.tab
  expect tab.is_visible("Purple")
  ride.skip_to_end()
  expect tab.texts(css("dialog .record")) == ["A new record for Lundi Gras: 1 wish and 100 points!"]
  expect tab.count(css("button.purple")) == 0
  tab.click("Stroll back down the street")
  wait(4s)
  expect not tab.is_visible("Purple")

  // The balcony is in the middle of the window, and the necklace hangs from its last post.
  expect tab.texts(css(".guide h2")) == ["Café Lagniappe"]
  var seen = List<Color>()
  for x in 572..628 by 4 {
    for y in 412..444 by 4 {
      if color_of(tab.color_at(css("canvas"), F64(x), F64(y))) is some(color) { seen.push(color) }
    }
  }

  expect seen.count(color => color == :purple) > seen.count(color => color == :gold) > 0
  expect not seen.has(:green)
  tab.reload()
  expect tab.is_visible("Start the parade") and not tab.is_visible("Purple")
}

test "Space throws when the button has the focus, and Enter presses it" {
  set_time_limit(120s)
  var ride = start_ride()
  miss(edit ride)
  ride.tab.click("Purple")
  ride.tab.key_down("space")
  ride.pass(1.0)
  ride.tab.key_up("space")
  expect held(edit ride) == "gold"
  expect ride.figures() == ["0", "34"]

  // The purple-and-gold one has been thrown.
  ride.tab.press("enter")
  expect held(edit ride) == "green-gold-purple"
}

test "a click that begins during a twirl or a pause brings nothing, however late it's let go" {
  set_time_limit(120s)
  var ride = start_ride()
  button = ride.tab.bounding_box("Purple")
  ride.tab.key_down("space")
  ride.tab.point_at("Purple", button.width / 2.0, button.height / 2.0)
  ride.tab.pointer_down()
  ride.pass(1.0)
  expect ride.figures() == ["0", "36"]
  ride.tab.key_up("space")
  ride.tab.pointer_up()
  expect ride.advice() == "Wide open!"
  expect held(edit ride) == "gold"

  // Any click outside the pause's panel closes it.
  ride.tab.press("p")
  ride.tab.pointer_down()
  ride.tab.pointer_up()
  expect not ride.tab.is_visible("Roll on")
  expect held(edit ride) == "gold"
}

test "one thumb can start a twirl before the other has left the button" {
  set_time_limit(120s)
  var ride = start_ride(is_touch: true, night: "Lundi Gras")
  miss(edit ride)
  ride.tab.finger_down("Purple", 30.0, 30.0)
  ride.tab.finger_down(css("canvas"), ride.across(670.0 - 58.0), 365.0, finger: 2)
  ride.tab.finger_up()
  ride.pass(1.0)
  ride.tab.finger_up(finger: 2)
  ride.pass(3.0)
  expect ride.tab.texts(css(".hud dd")) == ["100", "34", "1"]
}

test "a twirl can begin beside the button, and be let go over it" {
  set_time_limit(120s)
  var ride = start_ride()
  button = ride.tab.bounding_box("Purple")
  ride.tab.point_at(css("canvas"), button.x - 20.0, button.y + 30.0)
  ride.tab.pointer_down()
  ride.pass(1.0)
  ride.tab.point_at("Purple", 30.0, 30.0)
  ride.tab.pointer_up()
  expect ride.figures() == ["0", "35"]
  expect held(edit ride) == "gold"
}

const phones: List<(Int, Int)> = [(390, 800), (320, 568), (800, 390)]

// Returns where the button is in a window of this size.
fn expect_button_clear(ride: Ride, size: (Int, Int)) -> BoundingBox {
  ride.tab.resize(size.0, size.1)
  (button, pause) = (ride.tab.bounding_box("Purple"), ride.tab.bounding_box("Pause"))
  expect button.x >= 0.0 and button.x + button.width <= F64(size.0)
  expect button.y >= 0.0 and button.y + button.height <= F64(size.1)
  expect button.width >= pause.width and button.height >= pause.height
  others = ride.tab.bounding_boxes(css(".hud dl, .hud button, .advice"))
  expect others.size == 4 and not others.any(other => other.overlaps(button))
  button
}

test "a thumb can tap the button on a phone" {
  set_time_limit(120s)
  size = phones[each(0..3)]
  var ride = start_ride(is_touch: true)
  _ = expect_button_clear(ride, size)
  ride.tab.finger_down(css("canvas"), 250.0, 100.0)
  ride.pass(1.0)
  ride.tab.finger_up()
  ride.tab.tap("Purple")

  // This gives the small beads enough pixels to be told apart.
  ride.tab.resize(size.0, size.1, pixel_ratio: 2.0)
  expect held(edit ride) == "purple-and-gold"
  expect ride.figures() == ["0", "35"]
}

test "the button stays put, and clear of the rest, as the advice grows" {
  set_time_limit(120s)
  sizes = phones + [(441, 800), (568, 320), (761, 390), (1000, 760)]
  var ride = start_ride(is_touch: true)
  ride.throw_at(620.0, 365.0)
  expect ride.advice() == "Wide open!"
  places = sizes.map(size => expect_button_clear(ride, size))
  ride.pass(3.0)
  expect ride.advice().starts_with("Draped over the rail")
  expect sizes.map(size => expect_button_clear(ride, size)) == places
}
