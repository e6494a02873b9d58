import ./camera { Camera, Viewport }

// Balconies 3 and 4 are the two floors of one house.
fn tour_of(balconies: [Int]) -> Tour {
  Tour(balconies.map(balcony => some(Catch { kind: :drape, balcony })), 5000.0)
}

test "going back from the end visits each decorated balcony once, in order" {
  var tour = tour_of([4, 13, 0, 3, 4]), seen = List<Int?>()
  for _ in 0..5 {
    seen.push(tour.balcony())
    tour.go_back()
  }

  expect seen == [13, 4, 3, 0, 0]
  tour.glide(10.0)
  expect tour.x.is_near(570.0, 0.01)
}

test "scrolling chooses the nearest stop, and ends where the houses do" {
  var tour = tour_of([0, 3, 4, 13])
  tour.drag(-3000.0)
  expect (tour.balcony(), tour.x) == (4, 2000.0)
  tour.go_back()
  tour.scroll(50.0)
  expect tour.balcony() == 4
  tour.drag(-9000.0)
  expect (tour.balcony(), tour.x) == (0, 360.0)
  tour.drag(9000.0)
  expect (tour.balcony(), tour.x) == (13, 5180.0)
}

test "a bare street has no stops, but can still be scrolled" {
  var tour = tour_of([])
  tour.go_back()
  tour.go_on()
  tour.go_to(3)
  tour.drag(-100.0)
  expect (tour.balcony(), tour.x) == (none, 4900.0)
}

test "with every balcony decorated, stepping back brings each one into the smallest window" {
  everything = List.filled_by(street.balconies.size, balcony => Int(balcony))
  var tour = tour_of(everything)
  for balcony in reverse everything {
    tour.glide(2.0)
    phone = Camera(Viewport { width: 320.0, height: 640.0 }, tour.x, 0.5)
    railing = street.balconies[balcony].railing
    expect tour.balcony() == balcony and tour.can_go_back() == (balcony > 0)
    expect phone.left < railing.left and railing.right < phone.right()
    tour.go_back()
  }
}

test "scrolling back along the street stops at every house that has a decorated balcony" (
  picks: List<u8>,
) {
  chosen = picks.map(pick => Int(pick) % street.balconies.size)
  var tour = tour_of(chosen), seen = Set<Int>()
  tour.scroll(9000.0)
  for _ in 0..100 {
    if tour.balcony() is some(balcony) { seen.add(street.balconies[balcony].house) }
    tour.scroll(-50.0)
  }

  for house in 0..street.houses.size {
    expect seen.has(house) == chosen.any(balcony => street.balconies[balcony].house == house)
  }
}

type Stride = Int where 5 <= it <= 120

test "a slow drag or scroll along the street names the balconies that Next or Previous would" (
  picks: List<u8>,
  stride: Stride,
) {
  everything = List.filled_by(street.balconies.size, balcony => Int(balcony))
  some_of_them = picks.map(pick => Int(pick) % street.balconies.size)
  for (chosen, way) in [
    (everything, 1.0),
    (everything, -1.0),
    (some_of_them, 1.0),
    (some_of_them, -1.0),
  ] {
    for is_dragged in [true, false] {
      var tour = tour_of(chosen)
      tour.drag(-9000.0 * way)
      var named: List<Int?> = [tour.balcony()]
      for _ in 0..5000 / stride {
        if is_dragged { tour.drag(F64(stride) * way) } else { tour.scroll(F64(stride) * way) }
        if named.last() != some(tour.balcony()) { named.push(tour.balcony()) }
      }

      expect named == stepped_through(chosen, is_onward: way > 0.0)
    }
  }
}

fn stepped_through(balconies: [Int], is_onward: Bool) -> List<Int?> {
  var tour = tour_of(balconies)
  while is_onward and tour.can_go_back() { tour.go_back() }
  var named: List<Int?> = [tour.balcony()]
  while (if is_onward { tour.can_go_on() } else { tour.can_go_back() }) {
    if is_onward { tour.go_on() } else { tour.go_back() }
    named.push(tour.balcony())
  }

  named
}

test "at the very middle of a house, a floor that's chosen stays, and otherwise it's the top one" {
  var tour = tour_of([3, 4, 5])
  tour.scroll(-380.0)
  expect tour.balcony() == 3
  for (distance, floor) in [(1.0, 4), (-1.0, 4), (-1.0, 3), (1.0, 3)] {
    tour.scroll(distance)
    expect tour.balcony() == floor
  }
}
