// Rectangles in the picture, in the street's units.
import ./camera { Camera, Spot }

pub data Span { low: F64, high: F64 }
pub data Area { across: Span, down: Span }

// The part of the picture that's in the window.
pub fn seen_by(camera: Camera) -> Area {
  Area {
    across: Span { low: camera.left, high: camera.right() },
    down: Span { low: camera.top, high: camera.bottom() },
  }
}

// The part of the picture that's behind a box in the window, whose edges are in CSS pixels.
pub fn behind(camera: Camera, left: F64, top: F64, right: F64, bottom: F64) -> Area {
  Area {
    across: Span {
      low: camera.left + left / camera.scale,
      high: camera.left + right / camera.scale,
    },
    down: Span { low: camera.top + top / camera.scale, high: camera.top + bottom / camera.scale },
  }
}

// How far this is from an area of the same size.
pub fn Area.shift_from(self, other: Area) -> Spot {
  Spot { x: @across.low - other.across.low, y: @down.low - other.down.low }
}

// Whether this is inside the window, and clear of all that's taken.
pub fn Area.is_free(self, window: Area, taken: [Area]) -> Bool {
  @across.is_within(window.across)
    and @down.is_within(window.down)
    and taken.all(other => @across.is_clear_of(other.across) or @down.is_clear_of(other.down))
}

fn Span.is_within(self, other: Span) -> Bool { other.low <= @low and @high <= other.high }
fn Span.is_clear_of(self, other: Span) -> Bool { @high <= other.low or other.high <= @low }

// These set one end exactly, so that rounding can't leave it over the edge that it's put against.
pub fn Span.starting_at(self, low: F64) -> Span { Span { low, high: low + (@high - @low) } }
pub fn Span.ending_at(self, high: F64) -> Span { Span { low: high - (@high - @low), high } }

pub fn Span.moved_into(self, other: Span) -> Span {
  if @low < other.low { return @starting_at(other.low) }
  if @high > other.high { @ending_at(other.high) } else { self }
}

test "a box that fills the window has behind it all that the camera sees" {
  phone = Camera { left: 20.0, top: -310.0, width: 560.0, height: 1260.0, scale: 0.5 }
  expect behind(phone, 0.0, 0.0, 280.0, 630.0) == seen_by(phone)
  expect behind(phone, 10.0, 200.0, 40.0, 205.0)
    == Area { across: Span { low: 40.0, high: 100.0 }, down: Span { low: 90.0, high: 100.0 } }
}
