// Finding room in the window for the words that pop up. Everything is in the picture's units.
import ./camera { Spot }

pub data Span { low: F64, high: F64 }
pub data Area { across: Span, down: Span }

// `home` is where some words would like to be, and `shift` is how far from it they were last put.
pub data Label { home: Area, shift: Spot }

// `labels` has the newest first. Each gets a place in turn, until one finds no room. `covers` are
// the things on top of the street.
pub fn arrange(labels: [Label], window: Area, covers: [Area]) -> List<Area> {
  claim result.size <= labels.size
  claim every i, place in result { can_be_read(place, window, covers, result[..i]) }

  // Words only move or go if they couldn't be read at home, and never for older ones.
  claim every i, label in labels {
    if i <= result.size and can_be_read(label.home, window, covers, result[..i]) {
      i < result.size and identical(result[i], label.home)
    }
  }

  var taken: List<Area> = covers
  for label in labels {
    place = find_room(label, window, taken) else break
    taken.push(place)
  }

  taken[covers.size..]
}

// The nearest free place is always level with home or up against something, in each direction.
fn find_room(label: Label, window: Area, taken: [Area]) -> Area? {
  claim if result is some(place) { is_in_the_open(place, window, taken) }
  claim if is_in_the_open(label.home, window, taken) { identical(result, some(label.home)) }

  across = label.home.across.moved_into(window.across)
  down = label.home.down.moved_into(window.down)
  wanted = Area { across, down }
  if wanted.is_free(window, taken) { return wanted }

  rows = down.choices(taken.map(other => other.down))
  var best: Area? = none, least = F64.infinity()
  for column in across.choices(taken.map(other => other.across)) {
    for row in rows {
      place = Area { across: column, down: row }
      (detour, shift) = (place.shift_from(wanted), place.shift_from(label.home))

      // A jump counts against a place too, or words would flit between two that are equally near.
      cost =
        length(detour.x, detour.y) + 0.5 * length(shift.x - label.shift.x, shift.y - label.shift.y)
      if cost < least and place.is_free(window, taken) { (best, least) = (some(place), cost) }
    }
  }

  best
}

// A browser's `hypot` is too slow for a crowd of words.
fn length(x: F64, y: F64) -> F64 { (x * x + y * y).sqrt() }

fn Area.is_free(self, window: Area, taken: [Area]) -> Bool {
  @across.is_within(window.across)
    and @down.is_within(window.down)
    and taken.all(other => @across.is_clear_of(other.across) or @down.is_clear_of(other.down))
}

fn Span.is_within(self, other: Span) -> Bool { other.low <= @low and @high <= other.high }
fn Span.is_clear_of(self, other: Span) -> Bool { @high <= other.low or other.high <= @low }

// These set one end exactly, so that rounding can't leave it over the edge that it's put against.
fn Span.starting_at(self, low: F64) -> Span { Span { low, high: low + (@high - @low) } }
fn Span.ending_at(self, high: F64) -> Span { Span { low: high - (@high - @low), high } }

fn Span.moved_into(self, other: Span) -> Span {
  if @low < other.low { return @starting_at(other.low) }
  if @high > other.high { @ending_at(other.high) } else { self }
}

// Staying put, or going just before or just after one of the others.
fn Span.choices(self, others: [Span]) -> List<Span> {
  [self] + others.flat_map(other => [@ending_at(other.low), @starting_at(other.high)])
}

spec fn can_be_read(place: Area, window: Area, covers: [Area], newer: [Area]) -> Bool {
  is_in_the_open(place, window, covers) and is_in_the_open(place, window, newer)
}

// The place is wholly in the window, and wholly to one side of each of the others.
spec fn is_in_the_open(place: Area, window: Area, others: [Area]) -> Bool {
  (across, down) = (place.across, place.down)
  window.across.low <= across.low
    and across.high <= window.across.high
    and window.down.low <= down.low
    and down.high <= window.down.high
    and others.all(other => {
      across.high <= other.across.low
        or other.across.high <= across.low
        or down.high <= other.down.low
        or other.down.high <= down.low
    })
}

// How far this is from an area of the same size.
pub fn Area.shift_from(self, other: Area) -> Spot {
  Spot { x: @across.low - other.across.low, y: @down.low - other.down.low }
}
