// The callouts on the page, which are found by their ink. test/words.mjs reads their words.
import test_tabs { BrowserTab, css, wait }
import ../rides { Ride, open_title, paint_at, start_ride }

with test_tabs

// A box in the window's pixels.
data Patch { left: Int, right: Int, top: Int, bottom: Int }

// The least box round this one and one that's further down.
fn Patch.joined_to(self, lower: Patch) -> Patch {
  Patch {
    ..self,
    left: min(@left, lower.left),
    right: max(@right, lower.right),
    bottom: lower.bottom,
  }
}

// Scans every fourth row of a part of the window, and gives the extent of each one's ink.
fn inked_rows(tab: BrowserTab, part: Patch, is_ink: fn((Int, Int, Int)) -> Bool) -> List<Patch> {
  var rows = List<Patch>()
  for y in part.top..part.bottom by 4 {
    var inked = List<Int>()
    for x in part.left..part.right by 3 {
      if is_ink(paint_at(tab, F64(x), F64(y))) { inked.push(x) }
    }

    if inked.last() is some(right) {
      rows.push(Patch { left: inked[0], right, top: y, bottom: y })
    }
  }

  rows
}

// The lines of gold words over the first balcony, from the top. The ride mustn't have any confetti.
fn lines_of_words(ride: Ride, from: Int, to: Int) -> List<Patch> {
  part = Patch { left: from, right: to, top: 240, bottom: 325 }
  var lines = List<Patch>()
  for row in inked_rows(ride.tab, part, ((r, g, b)) => r >= 200 and g >= 160 and b <= 65) {
    if lines.last() is some(line) and line.bottom == row.top - 4 {
      lines[lines.size - 1] = line.joined_to(row)
    } else {
      lines.push(row)
    }
  }

  lines
}

// The least box round all the words of this color in a part of the window, if there are any.
fn words_in(tab: BrowserTab, ink: (Int, Int, Int), part: Patch) -> Patch? {
  rows = inked_rows(tab, part, paint => paint == ink)
  var words = try rows.first()
  for row in rows { words = words.joined_to(row) }
  words
}

// How wide "Ringer! +100" is depends on the device's fonts.
fn is_one_ringer(line: Patch) -> Bool { 135 < line.right - line.left < 215 }

test "the words for a catch that's behind the float are wholly in the window" {
  set_time_limit(120s)
  var ride = start_ride()
  ride.tab.set_reduced_motion(true)
  ride.roll_on(7.6)
  ride.throw_at(470.0, 365.0)
  ride.pass(2.2)
  expect ride.across(470.0) < 0.0
  lines = lines_of_words(ride, 0, 240)
  expect lines.size == 1 and is_one_ringer(lines[0])
  expect 0 < lines[0].left < 20
}

test "the words for an older catch make way for the newest" {
  set_time_limit(120s)
  var ride = start_ride()
  ride.tab.set_reduced_motion(true)
  ride.pass(1.0)
  for x in [470.0, 570.0] { ride.throw_at(x, 365.0) }
  ride.pass(2.2)
  expect ride.figures()[0] == "200"
  lines = lines_of_words(ride, 180, 510)
  expect lines.size == 2 and lines.all(is_one_ringer)
  for (line, post) in [(lines[0], 470.0), (lines[1], 570.0)] {
    expect F64(line.left + line.right).is_near(2.0 * ride.across(post), 20.0)
  }

  expect lines[1].bottom == 324
}

const granted_ink = (93, 240, 172)
const lost_ink = (255, 157, 157)

// Where the first balcony's wish is announced.
fn frieze_of(ride: Ride) -> Patch {
  middle = ride.across(570.0).to_int_clamped()
  Patch { left: max(middle - 130, 0), right: max(middle + 130, 260), top: 444, bottom: 504 }
}

test "the last post's ringer and the wish that it grants are both announced, apart" {
  set_time_limit(120s)
  var ride = start_ride()
  ride.tab.set_reduced_motion(true)
  for x in [470.0, 470.0, 570.0] { ride.throw_at(x, 365.0) }
  ride.pass(3.0)
  expect (ride.standing(), ride.sign()) == (["300", "0"], "plain")
  ride.throw_at(670.0, 365.0)
  ride.pass(2.2)
  expect ride.standing() == ["400", "1"]
  wish = words_in(ride.tab, granted_ink, frieze_of(ride)) else panic("no wish is announced")
  expect F64(wish.left + wish.right).is_near(2.0 * ride.across(570.0), 30.0)
  post = ride.across(670.0).to_int_clamped()
  ringer = words_in(ride.tab, (255, 201, 51), Patch {
    left: post - 130,
    right: post + 130,
    top: 290,
    bottom: 334,
  }) else panic("no ringer is announced")

  expect is_one_ringer(ringer) and ringer.bottom + 20 < wish.top
  ride.pass(2.0)
  expect ride.sign() == "gold, with a tick"
  expect words_in(ride.tab, granted_ink, frieze_of(ride)) is none

  ride.skip_to_end()
  expect ride.tab.texts(css("dialog .night, dialog h2, dialog .wishes"))
    == ["Friday", "Sidewalk Sprinkler", "1 of 14 wishes"]
  ride.tab.click("Stroll back down the street")
  expect ride.tab.texts(css(".guide p")) == ["4 ringers · 400 points", "Every post! · Granted"]
  expect ride.tab.is_disabled("Previous balcony") and ride.tab.is_disabled("Next balcony")
}

test "a wish is lost with its drape, and can be granted again" {
  set_time_limit(120s)
  var ride = start_ride(night: "Sunday")
  ride.throw_at(670.0, 365.0)
  ride.pass(3.0)
  expect ride.standing() == ["100", "0"]
  ride.skip_to_end()
  ride.again("Ride again")
  for x in [670.0, 620.0] { ride.throw_at(x, 365.0) }
  ride.pass(3.0)
  expect (ride.standing(), ride.sign()) == (["125", "1"], "gold, with a tick")

  ride.throw_at(620.0, 445.0)
  while ride.standing()[1] == "1" and ride.seconds < 10.0 { ride.pass(0.1) }
  ride.pass(0.3)
  expect words_in(ride.tab, lost_ink, frieze_of(ride)) is not none
  ride.pass(10.0 - ride.seconds)
  expect (ride.standing(), ride.sign()) == (["100", "0"], "plain")

  // The balcony's middle has left the window by now, but its words haven't.
  ride.throw_at(720.0, 365.0)
  ride.pass(2.2)
  expect ride.standing() == ["125", "1"]
  wish = words_in(ride.tab, granted_ink, frieze_of(ride)) else panic("no wish is announced")
  expect 0 < wish.left < 20 and wish.right > 140
}

test "choosing a night on the title screen announces no wish" {
  set_time_limit(120s)
  tab = open_title()

  // The rehearsal has a purple necklace on the first balcony, whose middle is at about 395.
  tab.click("Lundi Gras")
  wait(300ms)
  expect rides.sign_at(tab, 395.0, 304.0) == "gold, with a tick"
  expect words_in(tab, granted_ink, Patch { left: 270, right: 530, top: 444, bottom: 504 }) is none
}
