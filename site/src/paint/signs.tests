import test_tabs { BrowserTab, css, wait }
import ../rides { paint_at, paint_of, sign_at, start_ride }
import ../rules/street

test "a sign is on its own house, clear of every post, railing and other sign" {
  for i, balcony in street.balconies {
    (sign, house) = (area_of(balcony.railing), street.houses[balcony.house])
    expect house.left < sign.across.low and sign.across.high < house.right

    // A post's ornament rises 10 above its tip, and a house's name is below its lowest frieze.
    expect sign.down.high < balcony.railing.post_at(0.0).tip - 10.0
    for above in street.balconies[..i].filter(other => other.house == balcony.house) {
      expect above.railing.floor() + ironwork.frieze_height < sign.down.low
    }
  }
}

// Tells a wish by the paints in its picture, for the sign whose middle is at this place.
fn picture_at(tab: BrowserTab, x: F64, y: F64) -> Text {
  var seen = Set<(Int, Int, Int)>()
  for across in -12..=12 by 2 {
    for down in -12..=12 by 2 {
      seen.add(paint_at(tab, x - 119.0 + F64(across), y + F64(down)))
    }
  }

  rail = (255, 243, 214)
  (green, aqua, purple) = (paint_of(:green), paint_of(:aqua), paint_of(:purple))
  match (seen.has(rail), seen.has(green), seen.has(aqua), seen.has(purple)) {
    (true, true, false, false) => "posts"
    (false, true, true, false) => "chain"
    (true, false, true, false) => "rail"
    (false, false, false, true) => "purple"
    (true, true, true, false) => "each"
    else => "nothing"
  }
}

test "the signs along the street show the night's wishes" with test_tabs {
  set_time_limit(120s)
  (night, pictures) = each(
    ("Friday", "posts chain rail purple each posts purple"),
    ("Mardi Gras", "each posts chain rail purple each rail"),
  )

  // The float hasn't moved, so this window has the whole street, from -1960.
  tab = start_ride(night: night).tab
  tab.press("p")
  tab.resize(7200, 760)
  wait(100ms)
  middles = [
    (570, 304), (1000, 94), (1520, 304), (1920, 94), (1920, 304), (2300, 94), (4940, 304),
  ].map(((x, y)) => (F64(x + 1960), F64(y)))
  expect middles.map(((x, y)) => picture_at(tab, x, y)).join(" ") == pictures
  expect middles.all(((x, y)) => sign_at(tab, x, y) == "plain")
}

test "a sign's letters are large enough to read on a phone" with test_tabs {
  tab = start_ride(is_touch: true).tab
  tab.resize(390, 800)
  wait(3s)

  // The first sign's middle is at about (270, 333), and this is the inside of its board.
  rows = List.filled_by(25, i => 321.0 + F64(i)).count(y => {
    List
      .filled_by(40, i => 230.0 + 2.0 * F64(i))
      .any(x => tab.color_at(css("canvas"), x, y).g > 150)
  })

  expect 13 <= rows <= 20
}

test "only a granted sign is gold, on the ride and on the tour" with test_tabs {
  set_time_limit(120s)
  var ride = start_ride(night: "Lundi Gras")
  ride.throw_at(670.0, 365.0)
  expect ride.sign() == "plain"
  ride.pass(4.5)
  expect ride.sign() == "gold, with a tick"
  expect sign_at(ride.tab, ride.across(1000.0), 94.0) == "plain"
  ride.skip_to_end()
  ride.tab.click("Stroll back down the street")
  wait(3s)
  expect sign_at(ride.tab, 500.0, 304.0) == "gold, with a tick"
}
