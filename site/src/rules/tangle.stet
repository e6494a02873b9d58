// All the necklaces that have been thrown, and how they catch and pull on each other.
import ./beads { Place }
import ./cord
import ./necklace { Hook, Necklace }
import ./street
import ./vector { Vector }

const steps_a_tick = 4
pub const tick_seconds = cord.step_seconds * F64(steps_a_tick)

// A tail that's nearer the pavement than this leaves no room for another necklace.
const least_headroom = 60.0

// The dangling end of the necklace at position `necklace`, on which another could catch.
pub data Tail { necklace: Size, bead: Place, at: Vector }

// The necklaces are the same ones as before, each with the same beads in the same order.
pub spec fn are_the_same(now: [Necklace], before: [Necklace]) -> Bool {
  now.size == before.size and every i in 0..now.size { now[i].beads == before[i].beads }
}

// A necklace only hangs from an earlier one, and no two hang from the same one. So a chain never
// forks, and never hangs from itself.
pub spec fn are_in_chains(necklaces: [Necklace]) -> Bool {
  every i in 0..necklaces.size {
    if necklaces[i].carrier() is some(above) {
      above < i and every j in 0..necklaces.size { j == i or necklaces[j].carrier() != above }
    }
  }
}

// Moves the necklaces on, and then sees which have stopped, hooked on or been dropped.
pub fn tick(edit necklaces: List<Necklace>) {
  proved require are_in_chains(necklaces)
  proved require every necklace in necklaces { necklace.is_unmoved_if_still() }
  claim are_the_same(necklaces, old necklaces) and are_in_chains(necklaces)
  claim every necklace in necklaces { necklace.is_unmoved_if_still() }
  claim every i, now in necklaces { now.has_no_new_rest_elsewhere(old necklaces[i]) }

  moving = moving_ones(necklaces)
  move(edit necklaces, moving)
  for at, i in moving {
    invariant every j, now in necklaces { moving[at..].has(j) or now.is_unmoved_if_still() }
    invariant are_the_same(necklaces, old necklaces) and are_in_chains(necklaces)
    invariant every j, now in necklaces { now.has_no_new_rest_elsewhere(old necklaces[j]) }

    necklaces[i].watch(tick_seconds)
    if necklaces[i].hook is none {
      try_to_hook(edit necklaces, i)
    } else {
      drop_if_loose(edit necklaces, i)
    }
  }
}

// The physics of one tick. Nothing settles, hooks on or is dropped here.
fn move(edit necklaces: List<Necklace>, moving: [Size]) {
  proved require are_in_chains(necklaces) and has_whole_chains(moving, necklaces)
  proved require every necklace in necklaces { necklace.is_unmoved_if_still() }
  claim have_only_moved(moving, necklaces, old necklaces)
  claim are_the_same(necklaces, old necklaces)
  claim every i, now in necklaces { identical(now.settled, old necklaces[i].settled) }

  surroundings = moving.map(i => necklaces[i].cord.surroundings())
  for _ in 0..steps_a_tick {
    invariant have_only_moved(moving, necklaces, old necklaces)

    for at, i in moving {
      invariant have_only_moved(moving, necklaces, old necklaces)

      necklaces[i].step(surroundings[at])
    }

    for i in moving {
      invariant have_only_moved(moving, necklaces, old necklaces)

      pull_on_hook(edit necklaces, i)
    }
  }
}

// The chains are as they were, and the necklaces that aren't `moving` are where they settled.
spec fn have_only_moved(moving: [Size], now: [Necklace], before: [Necklace]) -> Bool {
  now.size == before.size and every i in 0..now.size {
    now[i].carrier() == before[i].carrier() and (moving.has(i) or now[i].is_unmoved_if_still())
  }
}

// Each that's `moving` is one of the necklaces, and any that it hangs from is moving too.
spec fn has_whole_chains(moving: [Size], necklaces: [Necklace]) -> Bool {
  every i in moving {
    i < necklaces.size and (if necklaces[i].carrier() is some(above) { moving.has(above) })
  }
}

// Necklaces at rest are left alone, but a chain moves for as long as any of its links does.
fn moving_ones(necklaces: [Necklace]) -> List<Size> {
  proved require are_in_chains(necklaces)
  claim has_whole_chains(result, necklaces)

  var moves = necklaces.map(necklace => not necklace.is_still())
  for i, necklace in reverse necklaces {
    invariant every j in i + 1..necklaces.size {
      if moves[j] and necklaces[j].carrier() is some(above) { moves[above] }
    }

    if moves[i] and necklace.hook is some(hook) { moves[hook.onto] = true }
  }

  var found = List<Size>()
  for i, necklace in necklaces {
    invariant every j in 0..i {
      if moves[j] { found.has(j) }
    }

    if necklace.hook is some(hook) and moves[hook.onto] { moves[i] = true }
    if moves[i] { found.push(i) }
  }

  found
}

// A hook pulls both ways, so the weight of a chain can drag a drape off its rail.
fn pull_on_hook(edit necklaces: List<Necklace>, i: Size) {
  hook = necklaces[i].hook else return
  gap = necklaces[hook.onto].cord.points[hook.their_bead] - necklaces[i].cord.points[hook.own_bead]
  pull = (gap - gap.limited_to(hook.slack)) / 2.0
  necklaces[i].nudge(hook.own_bead, pull)
  necklaces[hook.onto].nudge(hook.their_bead, -pull)
}

// A link is dropped once the necklace above it has come down.
fn drop_if_loose(edit necklaces: List<Necklace>, i: Size) {
  hook = necklaces[i].hook else return
  if not necklaces[hook.onto].is_hanging() { necklaces[i].set_hook(none) }
}

// A necklace carries just one other, so each chain has one tail, at its very end.
pub fn tails(necklaces: [Necklace]) -> List<Tail> {
  proved require are_in_chains(necklaces)
  claim never panics
  claim every tail in result {
    tail.necklace < necklaces.size and necklaces.all(other => other.carrier() != tail.necklace)
  }

  var is_free = List.filled(necklaces.size, true)
  for i, necklace in necklaces {
    invariant every j in 0..i {
      if necklaces[j].carrier() is some(above) { above < is_free.size and not is_free[above] }
    }

    if necklace.hook is some(hook) { is_free[hook.onto] = false }
  }

  var found = List<Tail>()
  for i, necklace in necklaces {
    // No tail that's found is on a necklace that already carries another.
    invariant every tail in found { tail.necklace < necklaces.size and is_free[tail.necklace] }

    bead = necklace.tail() else continue
    at = necklace.cord.points[bead]
    if is_free[i] and necklace.can_take_link() and at.y < street.ground - least_headroom {
      found.push(Tail { necklace: i, bead, at })
    }
  }

  found
}

fn Tail.offset_from(self, point: Vector) -> F64 { (@at.x - point.x).hypot(@at.y - point.y) }

// A falling loop hooks onto an earlier necklace's tail if that comes within its opening.
fn try_to_hook(edit necklaces: List<Necklace>, i: Size) {
  proved require are_in_chains(necklaces)
  claim are_the_same(necklaces, old necklaces) and are_in_chains(necklaces)
  claim every j, now in necklaces {
    identical(now.cord, old necklaces[j].cord)
      and (now.settled is none or identical(now.settled, old necklaces[j].settled))
      and (if (old necklaces[j]).is_unmoved_if_still() { now.is_unmoved_if_still() })
  }

  falling = necklaces[i]
  middle = falling.cord.middle()
  if middle.z < 0.0 or middle.y > street.ground - least_headroom or not falling.can_hook_on() {
    return
  }

  within_reach = tails(necklaces).filter(tail => {
    tail.necklace < i and tail.offset_from(middle) < falling.opening
  })

  tail = within_reach.min_by(tail => tail.offset_from(middle).ordered_bits()) else return
  own_bead = falling.cord.bead_nearest(tail.at)
  slack = falling.cord.points[own_bead].distance_to(tail.at)
  necklaces[i].set_hook(Hook { onto: tail.necklace, their_bead: tail.bead, own_bead, slack })
  stir_chain(edit necklaces, tail.necklace)
}

fn stir_chain(edit necklaces: List<Necklace>, lowest: Size) {
  var at = lowest
  loop {
    necklaces[at].stir()
    hook = necklaces[at].hook else return
    at = hook.onto
  }
}
