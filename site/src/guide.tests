import test_tabs { becomes_true, css, wait }
import ./rides { Ride, decorated_ride, paint_at, paint_of, start_ride }

with test_tabs

fn caption(ride: Ride) -> List<Text> { ride.tab.texts(css(".guide h2, .guide p")) }

const cafe: List<Text> = [
  "Café Lagniappe",
  "3 ringers, 1 link, 3 drapes · 425 points",
  "Every post! · Granted",
]

const hotel: List<Text> = ["Hotel Magnolia", "1 ringer · 100 points", "A chain of 3! · Not granted"]

// Whether there's a pink bead where the hotel's ringer hangs, with the hotel in the middle.
fn shows_pink_beads(ride: Ride) -> Bool {
  List.filled_by(10, i => paint_at(ride.tab, 388.0, 184.0 + 2.0 * F64(i))).has(paint_of(:pink))
}

test "the results add up the ride, and the tour shows each decorated balcony with its beads" {
  set_time_limit(120s)
  ride = decorated_ride()
  expect ride.tab.texts(css("dialog h2, dialog .score")) == ["Sidewalk Sprinkler", "525 points"]
  expect ride.tab.texts(css("dialog .night, dialog .wishes")) == ["Friday", "1 of 14 wishes"]
  expect ride.tab.texts(css("dialog dd")) == ["4", "1", "3", "2", "2 of 14"]

  ride.tab.click("Stroll back down the street")
  wait(2s)
  expect caption(ride) == hotel and shows_pink_beads(ride)
  expect ride.tab.is_disabled("Next balcony") and ride.tab.is_disabled("Odile's Pralines")
  ride.tab.click("Previous balcony")
  wait(2s)
  expect caption(ride) == cafe and not shows_pink_beads(ride)
  expect ride.tab.is_disabled("Previous balcony")
  ride.tab.press("right")
  expect caption(ride) == hotel
  ride.tab.click("Café Lagniappe")
  expect caption(ride) == cafe
  expect ride.tab.texts(css(".total")) == ["525 points"]
  ride.tab.click(css(".total"))
  expect ride.tab.is_visible("Sidewalk Sprinkler")
}

test "a caption says whether the balcony had its wish on that night" {
  set_time_limit(120s)
  (night, wish) =
    each(("Friday", "Every post! · Not granted"), ("Saturday", "A chain of 3! · Granted"))
  var ride = start_ride(night: night)
  ride.throw_chain_of_three()
  ride.skip_to_end()
  ride.tab.click("Stroll back down the street")
  expect caption(ride) == ["Café Lagniappe", "1 ringer, 2 links · 250 points", wish]

  // The tour's own button keeps the night too.
  ride.again("Ride again")
  ride.skip_to_end()
  expect ride.tab.texts(css("dialog .night, dialog .wishes")) == [night, "0 of 14 wishes"]
}

test "the street can be dragged or scrolled, and nothing is thrown" {
  set_time_limit(120s)
  ride = decorated_ride()
  ride.tab.press("escape")
  wait(2s)
  ride.tab.point_at(css("canvas"), 200.0, 300.0)
  ride.tab.pointer_down()
  ride.tab.point_at(css("canvas"), 630.0, 300.0)
  wait(500ms)
  ride.tab.pointer_up()
  expect caption(ride) == cafe
  ride.tab.scroll_by(css("canvas"), 0.0, 430.0)
  wait(2s)
  expect caption(ride) == hotel and shows_pink_beads(ride)

  ride.tab.click("Ride again")
  expect ride.figures() == ["0", "36"]
}

test "a sideways scroll moves the tour too, and a window needs 561 pixels for the map" {
  set_time_limit(120s)
  var ride = start_ride()
  ride.throw_at(670.0, 365.0)
  ride.throw_at(910.0, 155.0)
  ride.skip_to_end()
  ride.tab.click("Stroll back down the street")
  wait(3s)
  for (distance, name) in [(-200.0, "Hotel Magnolia"), (-30.0, "Café Lagniappe")] {
    ride.tab.scroll_by(css("canvas"), distance, 0.0)
    expect caption(ride)[0] == name
  }

  for (height, has_map) in [(561, true), (560, false)] {
    ride.tab.resize(1000, height)
    expect ride.tab.is_visible(css("nav")) == has_map
  }
}

const cornet = "The Blue Cornet"
const cornet_top = "The Blue Cornet, top floor"
const zelie = "Madame Zélie"

// Rings Madame Zélie and The Blue Cornet, whose middles are at 2300 and 1920, and opens the tour.
fn tour_of_cornet(rings_top_floor: Bool) -> Ride {
  var ride = start_ride()
  ride.roll_on(27.0)
  if rings_top_floor { ride.throw_at(2040.0, 155.0) } else { ride.pass(1.0) }
  ride.throw_at(1920.0, 365.0)
  ride.roll_on(3.5)
  ride.throw_at(2300.0, 155.0)
  ride.skip_to_end()
  ride.tab.click("Stroll back down the street")
  wait(2s)
  expect caption(ride) == [zelie, "1 ringer · 100 points", "Every post! · Granted"]
  ride
}

fn names_after_scrolls(ride: Ride, distance: F64, count: Int) -> List<Text> {
  var names = List<Text>()
  for _ in 0..count {
    ride.tab.scroll_by(css("canvas"), 0.0, distance)
    names.push(caption(ride)[0])
  }

  names
}

fn drag(ride: Ride, across: F64, down: F64) {
  ride.tab.point_at(css("canvas"), 200.0, 300.0)
  ride.tab.pointer_down()
  ride.tab.point_at(css("canvas"), 200.0 + across, 300.0 + down)
  wait(500ms)
  ride.tab.pointer_up()
}

test "scrolling or dragging past a house names each of its decorated floors" {
  set_time_limit(120s)
  ride = tour_of_cornet(rings_top_floor: true)
  expect names_after_scrolls(ride, -100.0, 4) == [zelie, cornet, cornet, cornet_top]
  expect names_after_scrolls(ride, 100.0, 3) == [cornet, cornet, zelie]

  ride.tab.click("Previous balcony")
  wait(2s)
  expect caption(ride)[0] == cornet
  drag(ride, 30.0, 0.0)
  expect caption(ride)[0] == cornet_top
  ride.tab.click("Next balcony")
  expect caption(ride)[0] == cornet

  // The view is at the very middle, so a drag that's straight down leaves the floor as it is.
  wait(2s)
  drag(ride, 0.0, 30.0)
  expect caption(ride)[0] == cornet
}

test "scrolling past a house never names a floor that's bare" {
  set_time_limit(120s)
  ride = tour_of_cornet(rings_top_floor: false)
  expect names_after_scrolls(ride, -100.0, 4) == [zelie, cornet, cornet, cornet]
}

test "a ride with no throws ends by itself, and its tour says that there's nothing to see" {
  set_time_limit(120s)
  ride = start_ride()
  ride.tab.set_frame_rate(4)
  ride.tab.resize(400, 300)
  wait(80s)
  expect ride.figures() == ["0", "36"]
  wait(5s)
  expect ride.tab.texts(css("dialog dd")) == ["0", "0", "0", "0", "0 of 14"]
  ride.tab.click("Stroll back down the street")
  expect caption(ride)[0] == "Not a bead in sight"
}

test "the street can be saved as a picture" {
  set_time_limit(120s)
  ride = start_ride()
  ride.skip_to_end()
  ride.tab.click("Stroll back down the street")
  ride.tab.click("Save a picture")
  expect becomes_true(5s, () => ride.tab.downloads().size == 1)
  file = ride.tab.downloads()[0]
  expect file.name == "beads-on-the-balcony.png"
  expect (file.body.be32(16), file.body.be32(20)) == (1000, 760)
}
