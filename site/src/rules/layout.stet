// Finding room in the window for the words that pop up. Everything is in the picture's units.
import ./camera { Spot }

pub data Span { low: F64, high: F64 }
pub data Area { across: Span, down: Span }

// `home` is where some words would like to be, and `shift` is how far from it they were last put.
pub data Label { home: Area, shift: Spot }

// `labels` has the newest first. Each gets a place in turn, until one finds no room.
pub fn arrange(labels: [Label], window: Area) -> List<Area> {
  claim result.size <= labels.size
  claim every i, place in result { can_be_read(place, window, result[..i]) }

  // Words only move or go if they couldn't be read at home, and never for older ones.
  claim every i, label in labels {
    if i <= result.size and can_be_read(label.home, window, result[..i]) {
      i < result.size and identical(result[i], label.home)
    }
  }

  labels.map(label => label.home)
}

// The place is wholly in the window, and wholly to one side of each of the others.
spec fn can_be_read(place: Area, window: Area, others: [Area]) -> Bool {
  (across, down) = (place.across, place.down)
  window.across.low <= across.low
    and across.high <= window.across.high
    and window.down.low <= down.low
    and down.high <= window.down.high
    and others.all(other => {
      across.high <= other.across.low
        or other.across.high <= across.low
        or down.high <= other.down.low
        or other.down.high <= down.low
    })
}

// How far this is from an area of the same size.
pub fn Area.shift_from(self, other: Area) -> Spot {
  Spot { x: @across.low - other.across.low, y: @down.low - other.down.low }
}
