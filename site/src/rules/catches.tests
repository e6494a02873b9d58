import ./beads
import ./twirl { Twirl }
import ./vector { Vector }

const railing = street.balconies[0].railing
const post = Vector { x: railing.posts[1], y: railing.rail - 22.0 }

fn thrown(seconds: F64, aim: Vector) -> Necklace {
  twirl = Twirl { seconds }
  points = twirl.shape().map(bead => bead + Vector { x: 300.0, y: 500.0, z: 200.0 })
  Necklace(beads.strand(0), points, twirl.opening(), aim)
}

fn step(edit necklace: Necklace) {
  necklace.step(necklace.cord.surroundings())
  necklace.watch(1.0 / 480.0)
}

fn at_rest(seconds: F64, aim: Vector) -> Necklace {
  var necklace = thrown(seconds, aim)
  while not necklace.is_still() { step(edit necklace) }
  necklace
}

fn catch_of(necklace: Necklace) -> Catch? { judge([necklace])[0] }

test "an open loop that's aimed at a post is a ringer, and not a drape as well" {
  necklace = at_rest(1.0, post)
  expect is_ringer(necklace, railing) and is_draped(necklace, railing)
  expect catch_of(necklace) == Catch { kind: :ringer, balcony: 0 }
  expect points(catch_of(necklace)) == 100
}

test "an open loop forgives an aim that a twisted one doesn't" {
  for aside in [-16.0, 16.0] {
    expect points(catch_of(at_rest(1.0, post + Vector { x: aside }))) == 100
    expect points(catch_of(at_rest(1.65, post + Vector { x: aside }))) == 25
  }
}

test "a loop that's wide enough rings the post, at any moment" (milliseconds: u16) {
  seconds = F64(milliseconds) / 1000.0
  if Twirl { seconds }.stage() == :open { expect points(catch_of(at_rest(seconds, post))) == 100 }
}

test "a loop between two posts is a drape" {
  expect catch_of(at_rest(1.0, post + Vector { x: 50.0 })) == Catch { kind: :drape, balcony: 0 }
}

test "a loop that's thrown under the balcony holds nothing" {
  expect catch_of(at_rest(1.0, post + Vector { y: 200.0 })) is none
}

test "a ringer doesn't count until it has settled" {
  var necklace = thrown(1.0, post)
  while not ironwork.encloses(necklace.cord.points, railing.post_at(post.x)) { step(edit necklace) }
  while not necklace.is_still() {
    expect catch_of(necklace) is none
    step(edit necklace)
  }

  expect points(catch_of(necklace)) == 100
}
