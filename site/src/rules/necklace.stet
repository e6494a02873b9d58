// A necklace's life, from leaving the rider's hand to coming to rest. The file is in this order.
//
// 1. It flies, keeping its shape, until it arrives or meets something (`fly`).
// 2. It falls, as a string of beads that the street's solids can stop (`fall`).
// 3. On the way it may hook onto an earlier necklace's tail (`can_hook_on`). That stirs the chain
//    above it, and it's dropped again if the one that it hangs from comes down (`set_hook`).
// 4. It stops, once no bead has strayed for a while (`watch`).
// 5. If it can rest there, it settles, and can then score (`settle`). If not, it gives way, and
//    falls straight to the pavement to settle there (`give_way`).
//
// A settled necklace stays put until its chain moves, and then goes on from 2. tangle.stet takes
// all the necklaces through these steps together, and finds the tails.
import ./beads { Bead, Place, bead_count }
import ./cord { Cord }
import ./flight { Flight }
import ./ironwork
import ./solids { Solid }
import ./street
import ./vector { Vector }

// A necklace is still once no bead has strayed this far for this long.
const stillness_distance = 1.5
const stillness_seconds = 0.3

// A chain dangles just in front of the railings.
const dangling_depth = 9.0

// How fast a necklace that has just been caught is drawn up to the one that caught it.
const reel_speed = 140.0

// One of this necklace's beads has caught on a bead of the necklace at position `onto`. `slack` is
// how far apart they may still be.
pub data Hook { onto: Size, their_bead: Place, own_bead: Place, slack: F64 }

// `opening` is how wide the loop was when it was let go. `settled` is where the beads were when it
// last came to rest, and is none until it has. One that `has_given_way` stopped where nothing
// should hold it.
pub type Necklace {
  pub readonly beads: List<Bead>,
  pub readonly opening: F64,
  pub readonly cord: Cord,
  pub readonly settled: List<Vector>? = none,
  pub readonly hook: Hook? = none,
  pub readonly has_given_way: Bool = false,
  flight: Flight?,
  watched: List<Vector>,
  still_seconds: F64 = 0.0,
  swinging_seconds: F64 = 0.0,
}
  // Bead `i` is at the cord's point `i`. No bead is ever without a point, or a point without a
  // bead.
  claim @beads.size == bead_count and @cord.points.size == @beads.size
  claim @watched.size == bead_count and (if @settled is some(rest) { rest.size == bead_count })
  // It never settles anywhere but on a hook, over a rail, or on the pavement or a floor.
  claim if @settled is some(rest) { can_rest(rest, @hook) }

pub fn Necklace.new(beads: [Bead], points: [Vector], opening: F64, aim: Vector) -> Necklace {
  proved require beads.size == bead_count and points.size == bead_count
  claim result.beads == beads and identical(result.cord.points, points)
  claim result.settled is none and result.hook is none and result.still_seconds == 0.0
  claim not result.has_given_way

  Necklace { beads, opening, cord: Cord(points), flight: Flight(points, aim), watched: points }
}

// The position of the necklace that this one hangs from.
pub spec fn Necklace.carrier(self) -> Size? { @hook?.onto }

pub fn Necklace.is_flying(self) -> Bool { @flight is not none }

pub fn Necklace.is_still(self) -> Bool {
  claim result == (@still_seconds >= 0.3)

  @still_seconds >= stillness_seconds
}

// Only `watch` brings a necklace any nearer to stopping.
spec fn Necklace.has_waited_as(self, before: Necklace) -> Bool {
  identical(@still_seconds, before.still_seconds) and identical(@watched, before.watched)
}

// Moves on by one of the cord's steps.
pub fn Necklace.step(edit self, surroundings: [Solid]) {
  claim @beads == old @beads and identical(@settled, old @settled)
  claim @carrier() == old @carrier() and @has_waited_as(old self)
  claim @has_given_way == old @has_given_way

  if @is_flying() { @fly(surroundings) } else { @fall(surroundings) }
}

fn Necklace.fly(edit self, surroundings: [Solid]) {
  edit path = @flight else return
  path.advance(cord.step_seconds)
  @cord = Cord(path.points())
  if path.is_over() or surroundings.any(solid => @cord.meets(solid)) {
    @cord.set_moving(path.velocity())
    @flight = none
  }
}

fn Necklace.fall(edit self, surroundings: [Solid]) {
  if edit @hook is some(hook) {
    hook.slack = max(0.0, hook.slack - reel_speed * cord.step_seconds)
    @cord.flatten(dangling_depth)
    @cord.spread_below(hook.own_bead)
  }

  is_held = @cord.is_touching or @hook is not none
  if is_held { @swinging_seconds += cord.step_seconds }
  drag = if is_held { drag_after(@swinging_seconds) } else { 1.0 }
  @cord.step(if @has_given_way { [solids.pavement] } else { surroundings }, drag)
}

// A necklace swings freely for a moment, and then has the drag that stops a chain soonest. More
// than that would make it creep, so that's kept for one that still hasn't stopped seconds later.
fn drag_after(swinging_seconds: F64) -> F64 {
  min(3.0 + 6.0 * swinging_seconds, 6.0) + 200.0 * max(0.0, swinging_seconds - 3.0)
}

// Only a loop that's falling loose can hook onto a tail.
pub fn Necklace.can_hook_on(self) -> Bool { not (@is_flying() or @has_given_way or @is_hanging()) }

// The bead on which another necklace can catch. A link's is opposite its own hook, even while it's
// swinging. Any other's is its lowest on the street's side of the ironwork.
pub fn Necklace.tail(self) -> Place? {
  if @hook is some(hook) { return (hook.own_bead + bead_count / 2) % bead_count }
  var lowest: Place? = none, depth = F64.min_value()
  for i, point in @cord.points {
    if point.z > 0.0 and point.y > depth { (lowest, depth) = (i, point.y) }
  }

  lowest
}

// A necklace that's caught on another, or dropped by it, has to settle all over again.
pub fn Necklace.set_hook(edit self, hook: Hook?) {
  claim @beads == old @beads and identical(@cord, old @cord)
  claim identical(@hook, hook) and @settled is none and @still_seconds == 0.0
  claim @has_given_way == old @has_given_way

  @hook = hook
  @settled = none
  @stir()
}

pub fn Necklace.stir(edit self) {
  claim @beads == old @beads and identical(@cord, old @cord)
  claim identical(@hook, old @hook) and identical(@settled, old @settled)
  claim @still_seconds == 0.0 and @has_given_way == old @has_given_way

  @still_seconds = 0.0
  @swinging_seconds = 0.0
}

pub fn Necklace.nudge(edit self, bead: Place, by: Vector) {
  claim @beads == old @beads and @has_waited_as(old self)
  claim @has_given_way == old @has_given_way
  claim identical(@hook, old @hook) and identical(@settled, old @settled)

  @cord.nudge(bead, by)
}

// Notices whether the necklace has stopped, `seconds` after the last look.
pub fn Necklace.watch(edit self, seconds: F64) {
  claim @beads == old @beads and identical(@cord, old @cord) and identical(@hook, old @hook)

  // A necklace only ever settles where it's lying, and once it has been still for a while.
  claim identical(@settled, old @settled)
    or (@is_still() and identical(@settled, some(@cord.points)))
  claim if @is_still() { identical(@settled, some(@cord.points)) }

  // The wait starts over, from where the beads are now, if even one of them has moved. The claims
  // spell out their limits, so that a change to a constant is noticed.
  spec has_moved = any i, point in old @cord.points { point.distance_to(old @watched[i]) > 1.5 }
  spec waited = old @still_seconds + seconds
  spec is_stuck = not has_moved and waited >= 0.3 and not can_rest(old @cord.points, old @hook)
  claim identical(@still_seconds, if has_moved or is_stuck { 0.0 } else { waited })
  claim identical(@watched, if has_moved { @cord.points } else { old @watched })
  claim @has_given_way == (old @has_given_way or is_stuck)

  @time_wait(seconds)
  if not @is_still() { return }
  if can_rest(@cord.points, @hook) { @settle() } else { @give_way() }
}

fn Necklace.time_wait(edit self, seconds: F64) {
  if @has_strayed() {
    @watched = @cord.points
    @still_seconds = 0.0
  } else {
    @still_seconds += seconds
  }
}

fn Necklace.has_strayed(self) -> Bool {
  for i, point in @cord.points {
    if point.distance_to(@watched[i]) > stillness_distance { return true }
  }

  false
}

fn Necklace.settle(edit self) {
  proved require can_rest(@cord.points, @hook)

  @settled = @cord.points
}

// Friction and drag can stop a necklace that's sliding off the ironwork. From here on only the
// pavement can stop it, so it can't stick for ever.
fn Necklace.give_way(edit self) {
  @has_given_way = true
  @stir()
}

// Three tests ask what's holding a necklace, and each passes fewer than the one before.

// It may stay where it has stopped: something holds it up, or it's on the pavement or a floor.
fn can_rest(points: [Vector], hook: Hook?) -> Bool {
  is_held_up(points, hook) or solids.is_lying_down(points)
}

// Something holds it up just now, though it may still be sliding. It keeps any link that it has.
pub fn Necklace.is_hanging(self) -> Bool { not @is_flying() and is_held_up(@cord.points, @hook) }

// It can take a new link. One that hangs from the ironwork has to have settled first.
pub fn Necklace.can_take_link(self) -> Bool {
  @hook is not none or (@settled is not none and @is_hanging())
}

fn is_held_up(points: [Vector], hook: Hook?) -> Bool {
  hook is not none or street.balconies.any(balcony => ironwork.lies_over(points, balcony.railing))
}

// While a necklace is still, it's just where it settled.
pub spec fn Necklace.is_unmoved_if_still(self) -> Bool {
  not @is_still() or identical(@settled, some(@cord.points))
}

// If it has been given a new resting place since `before`, that's just where it is now.
pub spec fn Necklace.has_no_new_rest_elsewhere(self, before: Necklace) -> Bool {
  @settled is none or identical(@settled, before.settled) or identical(@settled, some(@cord.points))
}
