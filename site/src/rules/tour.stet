// The stroll back along the street after the parade, which stops at each decorated balcony.
import ./catches { Catch }
import ./street
import ./tally

// `stops` are balconies, in their order along the street, and `at` is the position of the one
// that's being shown. The view is centered on `x`, and is gliding to `destination`.
pub type Tour {
  pub readonly stops: List<Int>,
  pub readonly at: Size,
  pub readonly x: F64,
  destination: F64,
}
  claim @at < @stops.size or (@stops.is_empty() and @at == 0)
  claim tally.are_along_street(@stops)

// It begins at the last stop, with the view gliding there from `x`.
pub fn Tour.new(judged: [Catch?], x: F64) -> Tour {
  // It stops at every balcony that's holding a necklace, and at no other.
  claim every balcony in 0..street.balconies.size {
    result.stops.has(balcony) == judged.any(held => held?.balcony == balcony)
  }

  claim result.stops.is_empty() or result.at == result.stops.size - 1
  claim result.is_heading_for_stop()

  stops = tally.decorated(judged)
  last = stops.last() else return Tour { stops, at: 0, x, destination: x }
  Tour { stops, at: stops.size - 1, x, destination: middle_of(last) }
}

pub fn Tour.balcony(self) -> Int? { @stops.get(@at) }

pub fn Tour.can_go_back(self) -> Bool {
  claim result == (@balcony() is some(here) and @stops.any(stop => stop < here))

  @at > 0
}

pub fn Tour.can_go_on(self) -> Bool {
  claim result == (@balcony() is some(here) and @stops.any(stop => stop > here))

  @at + 1 < @stops.size
}

pub fn Tour.go_back(edit self) {
  // No stop is ever skipped.
  claim @at == max(old @at - 1, 0) and @stops == old @stops
  claim @is_heading_for_stop()

  if @can_go_back() { @at -= 1 }
  @head_for_stop()
}

pub fn Tour.go_on(edit self) {
  claim @at == (if old @at + 1 < @stops.size { old @at + 1 } else { old @at })
    and @stops == old @stops
  claim @is_heading_for_stop()

  if @can_go_on() { @at += 1 }
  @head_for_stop()
}

pub fn Tour.go_to(edit self, balcony: Int) {
  claim @stops == old @stops
  claim if @stops.has(balcony) {
    @balcony() == balcony and @is_heading_for_stop()
  } else {
    identical(self, old self)
  }

  @at = @stops.find(balcony) else return
  @head_for_stop()
}

// The view is on its way to the middle of the balcony that the caption names.
spec fn Tour.is_heading_for_stop(self) -> Bool {
  balcony = @balcony() else return true
  railing = street.balconies[balcony].railing
  identical(@destination, (railing.left + railing.right) / 2.0)
}

fn Tour.head_for_stop(edit self) {
  if @balcony() is some(balcony) { @destination = middle_of(balcony) }
}

// Moves the view at once, as a drag does.
pub fn Tour.drag(edit self, distance: F64) {
  claim @stops == old @stops
  claim @names_where_it_is_heading(old @balcony())

  @x = within_street(@x + distance)
  @destination = @x
  @choose_nearest()
}

// Sends the view gliding further, as a wheel or a flick does.
pub fn Tour.scroll(edit self, distance: F64) {
  claim @stops == old @stops
  claim @names_where_it_is_heading(old @balcony())

  @destination = within_street(@destination + distance)
  @choose_nearest()
}

// No stop has a better right to the caption. `earlier` is the one that had it before.
spec fn Tour.names_where_it_is_heading(self, earlier: Int?) -> Bool {
  named = @balcony() else return true
  @stops.all(other => not @should_name(other, named, earlier))
}

// The nearer house comes first. Of its two floors, it's the top one left of the middle and the
// lower one right of it. At the middle, it's the lower one only if that was named `earlier`.
spec fn Tour.should_name(self, other: Int, named: Int, earlier: Int?) -> Bool {
  if other == named { return false }
  middle = middle_of(named)
  if street.balconies[other].house != street.balconies[named].house {
    return (middle_of(other) - @destination).abs() < (middle - @destination).abs()
  }

  if street.balconies[other].railing.rail == street.upper_rail {
    @destination < middle or (@destination == middle and earlier != named)
  } else {
    @destination > middle or (@destination == middle and earlier == other)
  }
}

// In a tie, the stop that's already chosen stays so, and otherwise the earlier one wins.
fn Tour.choose_nearest(edit self) {
  claim identical(self, Tour { ..old self, at: @at })
  claim @names_where_it_is_heading(old @balcony())

  for stop in 0..@stops.size {
    invariant identical(self, Tour { ..old self, at: @at })
    invariant @at == old @at or (@at < stop and @is_nearer(@stops[@at], @stops[old @at]))
    invariant every seen in 0..stop { not @should_name(@stops[seen], @stops[@at], old @balcony()) }

    if @is_nearer(@stops[stop], @stops[@at]) { @at = stop }
  }
}

// Two floors of one house share a middle. The top one comes first, so it gets the left half.
fn Tour.is_nearer(self, balcony: Int, other: Int) -> Bool {
  if street.balconies[balcony].house != street.balconies[other].house {
    return @distance_to(balcony) < @distance_to(other)
  }

  if balcony < other { @destination < middle_of(other) } else { @destination > middle_of(other) }
}

fn Tour.distance_to(self, balcony: Int) -> F64 { (middle_of(balcony) - @destination).abs() }

pub fn Tour.glide(edit self, seconds: F64) {
  claim identical(self, Tour { ..old self, x: @x })

  @x += (@destination - @x) * (1.0 - (-6.0 * seconds).exp())

  // It has to arrive exactly, since the least bit to one side of a middle chooses a floor.
  if (@destination - @x).abs() < 0.1 { @x = @destination }
}

fn within_street(x: F64) -> F64 { x.clamp(street.houses[0].left, street.end) }

fn middle_of(balcony: Int) -> F64 { street.balconies[balcony].railing.middle() }
