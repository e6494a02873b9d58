// Finding room in the window for the callouts. Everything is in the picture's units.
import ../rules/area { Area, Span }
import ../rules/camera { Spot }

// `home` is where a callout would like to be, and `shift` is how far from there it was last put.
pub data Request { home: Area, shift: Spot }

// `requests` has the newest first. Each gets a place in turn, until one finds no room. `covers` are
// the things on top of the street.
pub fn arrange(requests: [Request], window: Area, covers: [Area]) -> List<Area> {
  claim result.size <= requests.size
  claim every i, place in result { can_be_read(place, window, covers, result[..i]) }

  // A callout only moves or goes if it couldn't be read at home, and never for an older one.
  claim every i, request in requests {
    if i <= result.size and can_be_read(request.home, window, covers, result[..i]) {
      i < result.size and identical(result[i], request.home)
    }
  }

  var taken: List<Area> = covers
  for request in requests {
    place = find_room(request, window, taken) else break
    taken.push(place)
  }

  taken[covers.size..]
}

// The nearest free place is always level with home or up against something, in each direction.
fn find_room(request: Request, window: Area, taken: [Area]) -> Area? {
  claim if result is some(place) { is_in_the_open(place, window, taken) }
  claim if is_in_the_open(request.home, window, taken) { identical(result, some(request.home)) }

  across = request.home.across.moved_into(window.across)
  down = request.home.down.moved_into(window.down)
  wanted = Area { across, down }
  if wanted.is_free(window, taken) { return wanted }

  rows = choices(down, taken.map(other => other.down))
  var best: Area? = none, least = F64.infinity()
  for column in choices(across, taken.map(other => other.across)) {
    for row in rows {
      place = Area { across: column, down: row }
      (detour, shift) = (place.shift_from(wanted), place.shift_from(request.home))

      // A jump counts against a place too, or a callout would flit between two equally near.
      cost = length(detour.x, detour.y)
        + 0.5 * length(shift.x - request.shift.x, shift.y - request.shift.y)
      if cost < least and place.is_free(window, taken) { (best, least) = (some(place), cost) }
    }
  }

  best
}

// A browser's `hypot` is too slow for a crowd of callouts.
fn length(x: F64, y: F64) -> F64 { (x * x + y * y).sqrt() }

// Staying put, or going just before or just after one of the others.
fn choices(span: Span, others: [Span]) -> List<Span> {
  [span] + others.flat_map(other => [span.ending_at(other.low), span.starting_at(other.high)])
}

spec fn can_be_read(place: Area, window: Area, covers: [Area], newer: [Area]) -> Bool {
  is_in_the_open(place, window, covers) and is_in_the_open(place, window, newer)
}

// The place is wholly in the window, and wholly to one side of each of the others.
spec fn is_in_the_open(place: Area, window: Area, others: [Area]) -> Bool {
  (across, down) = (place.across, place.down)
  window.across.low <= across.low
    and across.high <= window.across.high
    and window.down.low <= down.low
    and down.high <= window.down.high
    and others.all(other => {
      across.high <= other.across.low
        or other.across.high <= across.low
        or down.high <= other.down.low
        or other.down.high <= down.low
    })
}
