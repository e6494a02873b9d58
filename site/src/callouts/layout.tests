fn area(left: Int, top: Int, width: Int, height: Int) -> Area {
  Area {
    across: Span { low: F64(left), high: F64(left + width) },
    down: Span { low: F64(top), high: F64(top + height) },
  }
}

fn fresh(home: Area) -> Request { Request { home, shift: Spot { x: 0.0, y: 0.0 } } }

// The window is small, so that it often fills up. Some words are wholly outside it.
const side = 12
const small_window = area(0, 0, side, side)

type Start = Int where -8 <= it <= 16
type Length = Int where 1 <= it <= 7
data Words { left: Start, top: Start, width: Length, height: Length }
type Covers = List<Words> where it.size <= 4

// Every place of this size that's in the window and covers none of the others.
fn free_places(words: Words, others: [Area]) -> List<Area> {
  var found = List<Area>()
  for left in 0..=side - words.width {
    for top in 0..=side - words.height {
      place = area(left, top, words.width, words.height)
      is_covering = others.any(other => {
        max(place.across.low, other.across.low) < min(place.across.high, other.across.high)
          and max(place.down.low, other.down.low) < min(place.down.high, other.down.high)
      })

      if not is_covering { found.push(place) }
    }
  }

  found
}

fn apart(a: Area, b: Area) -> F64 { (a.across.low - b.across.low).hypot(a.down.low - b.down.low) }

test "words keep their size, take the nearest free place, and only go if there's none" (
  all: List<Words>,
  on_top: Covers,
) {
  covers = on_top.map(cover => area(cover.left, cover.top, cover.width, cover.height))

  // Each was last at the place in the window that's nearest its home, as if it had been alone.
  homes = all.map(words => area(words.left, words.top, words.width, words.height))
  alone = List.filled_by(all.size, i => {
    free_places(all[i], []).min_by(place => apart(place, homes[i])) else panic("it fits")
  })

  requests =
    List.filled_by(all.size, i => Request { home: homes[i], shift: alone[i].shift_from(homes[i]) })
  places = arrange(requests, small_window, covers)
  for i, place in places {
    free = free_places(all[i], covers + places[..i])
    expect free.has(place)
    expect free.all(other => apart(place, alone[i]) <= apart(other, alone[i]) + 1e-9)
  }

  if places.size < all.size {
    expect free_places(all[places.size], covers + places).is_empty()
  }
}

test "when there's no room, it's the oldest words that go, even if they're the smallest" {
  requests = [area(0, 0, 12, 5), area(0, 0, 12, 5), area(0, 0, 12, 5), area(0, 11, 1, 1)].map(fresh)
  expect arrange(requests, small_window, []) == [area(0, 0, 12, 5), area(0, 5, 12, 5)]
}

test "words that have made way keep to their side, until their own place is free" {
  window = area(0, 0, 100, 100)
  (newest, home) = (area(0, 50, 100, 10), area(0, 51, 100, 10))
  older = Request { home, shift: Spot { x: 0.0, y: -11.0 } }
  expect arrange([fresh(newest), older], window, []) == [newest, area(0, 40, 100, 10)]
  expect arrange([fresh(newest), fresh(home)], window, []) == [newest, area(0, 60, 100, 10)]
  expect arrange([older], window, []) == [home]
}

test "rounding doesn't lose any of a ride's words, wherever the float is" (step: u16) {
  left = F64(step) / 11.3
  window = Area {
    across: Span { low: left, high: left + 560.7 },
    down: Span { low: -0.3, high: 760.1 },
  }

  home = Area {
    across: Span { low: left - 200.1, high: left - 29.7 },
    down: Span { low: 300.3, high: 338.9 },
  }

  expect arrange(List.filled(36, fresh(home)), window, []).size == 36
}
