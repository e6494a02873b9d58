import ./beads
import ./necklace { Hook }
import ./tally
import ./throws { let_fly, step_alone }
import ./twirl { Twirl }
import ./vector { Vector }

const railing = street.balconies[0].railing
const post = Vector { x: railing.posts[1], y: railing.rail - 22.0 }
const shoulder = Vector { x: 300.0, y: 500.0, z: 200.0 }

fn at_rest(seconds: F64, aim: Vector) -> Necklace {
  var necklace = let_fly(seconds, aim, shoulder)
  while not necklace.is_still() { step_alone(edit necklace) }
  necklace
}

fn catch_of(necklace: Necklace) -> Catch? { judge([necklace])[0] }

test "an open loop that's aimed at a post is a ringer, and not a drape as well" {
  necklace = at_rest(1.0, post)
  expect is_ringer(necklace, railing) and is_draped(necklace, railing)
  expect catch_of(necklace) == Catch { kind: :ringer, balcony: 0 }
  expect points(catch_of(necklace)) == 100
}

test "an open loop forgives an aim that a twisted one doesn't" {
  for aside in [-16.0, 16.0] {
    expect points(catch_of(at_rest(1.0, post + Vector { x: aside }))) == 100
    expect points(catch_of(at_rest(1.65, post + Vector { x: aside }))) == 25
  }
}

test "a loop that's wide enough rings the post, at any moment" (milliseconds: u16) {
  seconds = F64(milliseconds) / 1000.0
  if Twirl { seconds }.stage() == :open { expect points(catch_of(at_rest(seconds, post))) == 100 }
}

test "a loop between two posts is a drape" {
  expect catch_of(at_rest(1.0, post + Vector { x: 50.0 })) == Catch { kind: :drape, balcony: 0 }
}

test "a loop that's hanging on the very end of the rail is a drape" {
  necklace = at_rest(0.2, Vector { x: railing.right - 15.0, y: post.y })
  expect necklace.cord.points.all(point => point.y < railing.rail + 90.0)
  expect catch_of(necklace) == Catch { kind: :drape, balcony: 0 }
}

test "a loop that's thrown under the balcony holds nothing" {
  expect catch_of(at_rest(1.0, post + Vector { y: 200.0 })) is none
}

test "a ringer doesn't count until it has settled" {
  var necklace = let_fly(1.0, post, shoulder)
  while not ironwork.encloses(necklace.cord.points, railing.post_at(post.x)) {
    step_alone(edit necklace)
  }

  while not necklace.is_still() {
    expect catch_of(necklace) is none
    step_alone(edit necklace)
  }

  expect points(catch_of(necklace)) == 100
}

// Hooks bead 3 of `lower` to bead 20 of `upper`, which is at position `onto`. The two beads are
// put together, and `lower` settles there without falling.
fn hooked(take lower: Necklace, upper: Necklace, onto: Size = 0) -> Necklace {
  lower.set_hook(Hook { onto, their_bead: 20, own_bead: 3, slack: 0.0 })
  lower.nudge(3, upper.cord.points[20] - lower.cord.points[3])
  while not lower.is_still() { lower.watch(0.1) }
  lower
}

fn on_pavement() -> Necklace { at_rest(1.0, post + Vector { y: 200.0 }) }

fn scores(necklaces: [Necklace]) -> List<Int> { judge(necklaces).map(points) }

test "a link that's pulled apart stops scoring, and so does all that hangs below it" {
  direction = each(Vector { x: 1.0 }, Vector { y: 1.0 }, Vector { z: -1.0 })
  ringer = at_rest(1.0, post)
  var link = hooked(on_pavement(), ringer)
  below = hooked(on_pavement(), link, onto: 1)
  link.nudge(3, direction * 6.9)
  expect scores([ringer, link, below]) == [100, 50, 100]
  link.nudge(3, direction * 0.2)
  expect scores([ringer, link, below]) == [100, 0, 0]
}

test "a link doesn't count until it has settled on its hook" {
  ringer = at_rest(1.0, post)
  var link = hooked(on_pavement(), ringer)
  expect scores([ringer, link]) == [100, 50]
  link.set_hook(link.hook)
  expect scores([ringer, link]) == [100, 0]
}

test "a link scores nothing for hanging from a miss, a later necklace or itself" {
  (ringer, miss) = (at_rest(1.0, post), on_pavement())
  expect scores([miss, hooked(miss, miss)]) == [0, 0]
  expect scores([hooked(miss, ringer, onto: 1), ringer]) == [0, 100]
  expect scores([hooked(miss, miss)]) == [0]
}

// Carries the whole necklace this far, without giving it time to settle again. A nudge takes a
// bead's two neighbors half as far, so each bead goes twice its own nudge.
fn carried(take necklace: Necklace, by: Vector) -> Necklace {
  for bead in 0..beads.bead_count { necklace.nudge(bead, by / 2.0) }
  necklace
}

test "a drape that leaves its rail stops scoring, even with beads on both sides of the railings" {
  drape = at_rest(1.0, post + Vector { x: 50.0 })
  expect scores([carried(drape, Vector { x: 10.0 })]) == [25]
  for way in [Vector { y: 20.0 }, Vector { y: -60.0 }, Vector { x: 180.0 }, Vector { x: -280.0 }] {
    moved = carried(drape, way)
    expect moved.cord.points.any(point => point.z < 0.0)
    expect moved.cord.points.any(point => point.z > 0.0)
    expect scores([moved]) == [0]
  }
}

test "a necklace that's passing over a rail isn't a drape, if it came to rest somewhere else" {
  drape = at_rest(1.0, post + Vector { x: 50.0 })
  next_door = street.balconies[1].railing
  way = Vector { x: next_door.left - railing.left, y: next_door.rail - railing.rail }
  moved = carried(drape, way)
  expect ironwork.lies_over(moved.cord.points, next_door)
  expect scores([moved]) == [0]
}

test "a ringer that leaves its post is only a drape, even round the next post, until it settles" {
  ringer = at_rest(1.0, post)
  expect scores([carried(ringer, Vector { x: 50.0 })]) == [25]
  expect scores([carried(ringer, Vector { y: -60.0 })]) == [0]
  var moved = carried(ringer, Vector { x: 100.0 })
  expect scores([moved]) == [25]
  for _ in 0..2 { moved.watch(0.3) }
  expect scores([moved]) == [100]
}

// Whether the loop winds round a post when it's seen from above, and isn't lying below the rail.
pub fn winds_round_a_post(necklace: Necklace, fence: Railing) -> Bool {
  loop_points = necklace.cord.points
  loop_points.any(point => point.y < fence.rail) and fence.posts.any(x => {
    (ironwork.turns_round_post(loop_points, x: x) else panic("it runs through a post")) != 0
  })
}

test "a real throw that has settled is a ringer just when it winds round a post" {
  var ringers = 0, drapes = 0
  for tenths in 0..17 {
    for aside in -36..=36 by 4 {
      for down in [-60.0, 0.0, 30.0] {
        necklace = at_rest(F64(tenths) / 10.0, post + Vector { x: F64(aside), y: down })
        kind = catch_of(necklace)?.kind
        expect (kind == :ringer) == winds_round_a_post(necklace, railing)
        if kind == :ringer { ringers += 1 }
        if kind == :drape { drapes += 1 }
      }
    }
  }

  expect ringers > 200 and drapes > 200
}

// Whether a bead is lying on top of the handrail, as the physics has it.
fn rests_on_rail(necklace: Necklace) -> Bool {
  necklace.cord.points.any(point => {
    on_rail = Vector { x: point.x.clamp(railing.left, railing.right), y: railing.rail }
    point.y < railing.rail and point.distance_to(on_rail) < beads.clearance + 0.5
  })
}

test "a real throw that has settled scores just when it's resting on the rail, from end to end" {
  set_time_limit(120s)
  var resting = 0, fallen = 0
  for x in [railing.left, post.x + 50.0, railing.right] {
    for aside in -24..=24 by 2 {
      for tenths in 0..17 {
        necklace = at_rest(F64(tenths) / 10.0, Vector { x: x + F64(aside), y: post.y })
        is_resting = rests_on_rail(necklace)
        expect (x, aside, tenths, catch_of(necklace) is not none) == (x, aside, tenths, is_resting)
        if is_resting { resting += 1 } else { fallen += 1 }
      }
    }
  }

  expect resting > 200 and fallen > 200
}

test "a ringer that's also a link scores once, for whichever pays more, and the ringer wins a tie" {
  (above, kind) = each((1, Kind.ringer), (2, Kind.ringer), (3, Kind.link))
  var ringer = at_rest(1.0, post)
  var chain: List<Necklace> = [ringer]
  for i in 1..above { chain.push(hooked(on_pavement(), chain[i - 1], onto: i - 1)) }

  // The chain's tail is brought to a second ringer, which stays round its post.
  tail = above - 1
  ringer.set_hook(Hook { onto: tail, their_bead: 10, own_bead: 3, slack: 0.0 })
  ringer.watch(0.3)
  chain[tail].nudge(10, ringer.cord.points[3] - chain[tail].cord.points[10])
  chain.push(ringer)
  expect is_ringer(ringer, railing) and anchor_of(ringer, chain, judge(chain[..above])) is not none
  expect judge(chain)[above] == Catch { kind, balcony: 0, above }
}

// What a necklace in a chain is holding besides its hook.
type Hold = nothing | rail | post

// Each necklace is hooked to the one before, and all the hooks meet at the tail of a ringer.
fn chain_holding(holds: [Hold]) -> List<Necklace> {
  (ringer, drape, miss) =
    (at_rest(1.0, post), at_rest(1.0, post + Vector { x: 50.0 }), on_pavement())
  ringer_tail = ringer.cord.points[tail_of(ringer)]
  var chain = List<Necklace>()
  for i, hold in holds {
    var lower = match hold {
      :post => copy ringer
      :rail => copy drape
      :nothing => copy miss
    }

    own_bead = tail_of(lower)
    lower.nudge(own_bead, ringer_tail - lower.cord.points[own_bead])
    if chain.last() is some(upper) {
      their_bead = upper.cord.bead_nearest(ringer_tail)
      lower.set_hook(Hook { onto: i - 1, their_bead, own_bead, slack: 0.0 })
    }

    for _ in 0..2 { lower.watch(0.3) }
    chain.push(lower)
  }

  chain
}

fn tail_of(necklace: Necklace) -> beads.Place { necklace.tail() else panic("it has no tail") }

test "a chain is as long as its hooks make it, whatever else its necklaces hold" (
  has_ringer_on_top: Bool,
  below: [Hold; 5],
) {
  holds = [if has_ringer_on_top { Hold.post } else { Hold.rail }][..] + below
  judged = judge(chain_holding(holds))
  for above in 1..holds.size {
    on_post = if holds[above] == :post { 100 } else { 0 }
    expect points(judged[above]) == max(50 * above, on_post)
    expect tally.tally_of(judged[..above + 1]).longest_chain == above + 1
  }
}
