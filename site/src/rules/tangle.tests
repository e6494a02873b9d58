import ./catches { Kind }
import ./tally { tally_of }
import ./throws { let_fly }

const railing = street.balconies[1].railing
const post = Vector { x: railing.posts[0], y: railing.rail - 22.0 }
const bare_rail = post + Vector { x: 90.0 }
const open = 1.0
const twisted = 1.65

fn launch(
  edit necklaces: List<Necklace>,
  seconds: F64,
  aim: Vector,
  from: Vector = Vector { x: 700.0, y: 500.0, z: 200.0 },
) {
  necklaces.push(let_fly(seconds, aim, from, number: necklaces.size))
}

// Returns how many seconds it took.
fn settle(edit necklaces: List<Necklace>) -> F64 {
  var seconds = 0.0
  while not moving_ones(necklaces).is_empty() and seconds < 60.0 {
    tick(edit necklaces)
    seconds += tick_seconds
  }

  seconds
}

fn throw(edit necklaces: List<Necklace>, seconds: F64, aim: Vector) {
  launch(edit necklaces, seconds, aim)
  _ = settle(edit necklaces)
}

fn last_tail(necklaces: [Necklace]) -> Vector {
  (tails(necklaces).last() else panic("nothing is hanging")).at
}

// Each necklace's kind of catch, and how many necklaces are above it.
fn kinds(necklaces: [Necklace]) -> List<(Kind, Int)?> {
  catches.judge(necklaces).map(entry => entry.map(held => (held.kind, held.above)))
}

fn ringer_with_links(count: Int) -> List<Necklace> {
  var necklaces = List<Necklace>()
  throw(edit necklaces, open, post)
  for _ in 0..count { throw(edit necklaces, open, last_tail(necklaces)) }
  necklaces
}

test "each link of a chain is worth more than the one above it" {
  necklaces = ringer_with_links(4)
  expect kinds(necklaces) == [(:ringer, 0), (:link, 1), (:link, 2), (:link, 3), (:link, 4)]
  expect catches.judge(necklaces).map(catches.points) == [100, 50, 100, 150, 200]
  expect catches.judge(necklaces).all(held => held?.balcony == 1)
}

test "a link is paid for every necklace above it, even if one of them is round a post" {
  // The chain starts on Maison Fleurie's top floor, and its third necklace rings the post below.
  var necklaces = List<Necklace>()
  from = Vector { x: 3040.0, y: 505.0, z: 200.0 }
  for (seconds, x, y, ticks) in [
    (0.8, 3385.0, 158.0, 224),
    (1.1, 3380.0, 258.0, 278),
    (0.8, 3369.0, 348.0, 173),
    (1.0, 3346.0, 426.0, 0),
  ] {
    launch(edit necklaces, seconds, Vector { x, y }, from: from)
    for _ in 0..ticks { tick(edit necklaces) }
  }

  _ = settle(edit necklaces)
  judged = catches.judge(necklaces)
  expect necklaces.map(necklace => necklace.hook?.onto) == [none, 0, 1, 2]
  expect judged[2]?.kind == :ringer
  expect judged.map(catches.points) == [25, 50, 100, 150]
  expect (tally_of(judged[..3]).longest_chain, tally_of(judged).longest_chain) == (3, 4)
}

test "a chain has one tail, until it reaches the pavement" {
  expect tails(ringer_with_links(2)).map(tail => tail.necklace) == [2]
  expect tails(ringer_with_links(4)).is_empty()
}

test "a twisted loop falls past a tail that an open one catches" {
  for (seconds, kind) in [(open, some((Kind.link, 2))), (twisted, none)] {
    var necklaces = ringer_with_links(1)
    throw(edit necklaces, seconds, last_tail(necklaces) + Vector { x: 18.0 })
    expect kinds(necklaces)[2] == kind
  }
}

test "a link drags a drape off its rail, and both score nothing" {
  var necklaces = List<Necklace>()
  throw(edit necklaces, open, bare_rail)
  expect kinds(necklaces) == [(:drape, 0)]
  throw(edit necklaces, open, last_tail(necklaces))
  expect kinds(necklaces) == [none, none]
  expect necklaces[1].hook is none and tails(necklaces).is_empty()
  expect necklaces.all(necklace => necklace.cord.middle().y > street.ground - 30.0)
}

test "a ringer keeps its points while a new link swings from it" {
  var necklaces = ringer_with_links(1)
  launch(edit necklaces, open, last_tail(necklaces) + Vector { x: 20.0 })
  while not moving_ones(necklaces).is_empty() {
    tick(edit necklaces)
    expect kinds(necklaces)[..2] == [(:ringer, 0), (:link, 1)]
  }

  expect kinds(necklaces)[2] == (:link, 2)
}

test "a new link sets the whole chain above it swinging" {
  var necklaces = ringer_with_links(2)
  launch(edit necklaces, open, last_tail(necklaces))
  while necklaces[3].hook is none {
    expect necklaces[..3].all(above => above.is_still())
    tick(edit necklaces)
  }

  expect not necklaces.any(link => link.is_still())
}

test "a second ringer on a post doesn't become a link of the first" {
  var necklaces = ringer_with_links(0)
  for _ in 0..3 { throw(edit necklaces, open, post) }
  expect kinds(necklaces) == [(:ringer, 0), (:ringer, 0), (:ringer, 0), (:ringer, 0)]
  expect necklaces.all(necklace => necklace.hook is none)
}

test "of two loops that fall on one tail together, only one catches it" {
  var necklaces = ringer_with_links(1)
  aim = last_tail(necklaces)
  for _ in 0..2 { launch(edit necklaces, open, aim) }
  _ = settle(edit necklaces)
  expect necklaces.count(necklace => necklace.hook?.onto == 1) == 1
  expect kinds(necklaces)[..3] == [(:ringer, 0), (:link, 1), (:link, 2)]
}

data Toss { hundredths: u8, x: i8, y: u8, at_tail: Bool, ticks: u8 }

test "however they're thrown, necklaces come to rest unbroken" (tosses: [Toss; 6]) {
  set_time_limit(120s)
  expect_rest_after(tosses)
}

test "a necklace only settles once it has lain still for three tenths of a second" (toss: Toss) {
  var necklaces = ringer_with_links(0), path = List<List<Vector>>()
  anywhere = post + Vector { x: F64(toss.x), y: F64(toss.y) * 1.5 }
  aim = if toss.at_tail { last_tail(necklaces) } else { anywhere }
  launch(edit necklaces, F64(toss.hundredths) / 100.0, aim)
  while necklaces[1].settled is none {
    expect kinds(necklaces)[1] is none
    tick(edit necklaces)
    path.push(necklaces[1].cord.points)
  }

  // There are 120 ticks in a second. A bead may have been 1.5 to each side of where it was watched.
  rest = necklaces[1].cord.points
  for earlier in path[path.size - 36..] {
    for i, point in earlier { expect point.distance_to(rest[i]) <= 3.0 }
  }
}

test "a flurry of throws at one tail comes to rest unbroken" {
  for flurry in [[13, 15, 0, 12, 0], [168, 0, 168, 149, 168]] {
    expect_rest_after(flurry.map(n => Toss {
      hundredths: u8(n),
      x: 0,
      y: 0,
      at_tail: true,
      ticks: 1,
    }))
  }
}

// Each necklace scores, or else it's on the pavement or a floor.
fn expect_misses_down(necklaces: [Necklace]) {
  for i, kind in kinds(necklaces) {
    points = necklaces[i].cord.points
    expect kind is not none or necklace.is_on_pavement(points) or necklace.is_on_a_floor(points)
  }
}

test "a loop that only just catches a rail scores or comes down, on either floor" {
  set_time_limit(120s)
  fence = street.balconies[each(0, 1)].railing
  from = Vector { x: fence.left, y: 505.0, z: 200.0 }
  for hundredths in 0..130 by 2 {
    for above in 30..=60 {
      var necklaces = List<Necklace>()
      aim = Vector { x: fence.left + 50.0, y: fence.rail - F64(above) }
      launch(edit necklaces, F64(hundredths) / 100.0, aim, from: from)
      expect settle(edit necklaces) < 10.0
      expect_misses_down(necklaces)
    }
  }
}

test "a loop that lands at the end of a balcony scores or comes down" {
  set_time_limit(120s)
  fence = street.balconies[0].railing
  (end, above) = (each(fence.left, fence.right), each(40.0, 80.0, 120.0))
  for tenths in 0..17 {
    for aside in -24..=24 by 2 {
      var necklaces = List<Necklace>()
      aim = Vector { x: end + F64(aside), y: fence.rail - above }
      launch(edit necklaces, F64(tenths) / 10.0, aim)
      expect settle(edit necklaces) < 10.0
      expect_misses_down(necklaces)
    }
  }
}

test "a drape that's tugged, and then left alone, still scores or comes down" (
  hundredths: u8,
  x: i8,
) {
  var necklaces = List<Necklace>()
  throw(edit necklaces, F64(hundredths) / 100.0, bare_rail + Vector { x: F64(x) / 4.0 })
  tail = necklaces[0].tail() else panic("it's on the street's side")

  // It has swung for long enough that it only creeps, and the tug ends just as it loses its catch.
  necklaces[0].stir()
  for _ in 0..6 * 480 { necklaces[0].step(necklaces[0].cord.surroundings()) }
  while kinds(necklaces)[0] == (:drape, 0) {
    necklaces[0].nudge(tail, Vector { y: 0.5 })
    necklaces[0].step(necklaces[0].cord.surroundings())
  }

  necklaces[0].watch(0.0)
  expect settle(edit necklaces) < 10.0
  expect_misses_down(necklaces)
}

test "a necklace that has given way falls past a post, a rail or a tail, to the pavement" {
  var necklaces = ringer_with_links(1)
  launch(edit necklaces, open, each(post, bare_rail, last_tail(necklaces)))

  // It's watched for a while before it has moved, so it seems to have stopped in the air.
  necklaces[2].watch(0.3)
  expect settle(edit necklaces) < 10.0
  expect kinds(necklaces) == [(:ringer, 0), (:link, 1), none]
  expect necklace.is_on_pavement(necklaces[2].cord.points)
}

fn expect_rest_after(tosses: [Toss]) {
  var necklaces = ringer_with_links(0)
  for toss in tosses {
    anywhere = post + Vector { x: F64(toss.x), y: F64(toss.y) * 1.5 }
    aim = if toss.at_tail { tails(necklaces).last()?.at else anywhere } else { anywhere }
    launch(edit necklaces, F64(toss.hundredths) / 100.0 + 0.6, aim)
    for _ in 0..toss.ticks { tick(edit necklaces) }
  }

  expect settle(edit necklaces) < 10.0
  expect_misses_down(necklaces)
  judged = kinds(necklaces)
  for i, necklace in necklaces {
    // The weight of a chain doesn't fool the test for a ringer, or pull a hook apart.
    expect catches.is_ringer(necklace, railing) == catches.winds_round_a_post(necklace, railing)
    if necklace.hook is some(hook) and judged[hook.onto] is not none {
      expect judged[i] is not none
    }
  }

  for necklace in necklaces {
    points = necklace.cord.points
    for i, point in points {
      expect point.distance_to(points[(i + 1) % points.size]).is_near(cord.spacing, 1.0)
    }
  }
}

test "a link's beads keep their places as it's reeled in, and so do those of the chain above" {
  var necklaces = ringer_with_links(2)
  launch(edit necklaces, open, last_tail(necklaces) + Vector { x: each(-20.0, 0.0, 20.0) })
  while necklaces[3].is_flying() { tick(edit necklaces) }
  while not moving_ones(necklaces).is_empty() {
    before = necklaces
    tick(edit necklaces)
    for i, now in necklaces {
      expect necklace.reshuffle(before[i].cord.points, now.cord.points) < cord.spacing / 2.0
    }
  }

  expect kinds(necklaces)[3] == (:link, 3)
}

test "a loop that's still dropping over a post has no tail to catch on" {
  var necklaces = List<Necklace>()
  launch(edit necklaces, open, post)
  while necklaces[0].settled is none {
    expect tails(necklaces).is_empty()
    tick(edit necklaces)
  }

  expect tails(necklaces).size == 1
}

test "a chain can be made from far down the street, past a lower balcony" {
  far_railing = street.balconies[3].railing
  var necklaces = List<Necklace>()
  throw(edit necklaces, open, Vector { x: far_railing.posts[0], y: far_railing.rail - 22.0 })
  for _ in 0..3 { throw(edit necklaces, open, last_tail(necklaces)) }
  expect kinds(necklaces) == [(:ringer, 0), (:link, 1), (:link, 2), (:link, 3)]
}

test "every link of a chain hangs open, facing the street" {
  for link in ringer_with_links(4)[1..] {
    across = link.cord.points.map(point => point.x)
    expect (across.max() else 0.0) - (across.min() else 0.0) > 22.0
  }
}
