// One ride down the street: the float, the rider's hand, and all that's been thrown.
import ./beads { Bead }
import ./catches { Catch }
import ./necklace { Necklace }
import ./queue { Queue }
import ./solids
import ./street
import ./tangle
import ./twirl { Twirl }
import ./vector { Vector }

pub const supply = 36

pub const start = 200.0
pub const finish = street.end - 260.0

// A tall window shows more sky than the rider can reach, and more road than there's any use in.
const highest_throw = 0.0

const walking_speed = 58.0
const hurrying_speed = 1100.0

// The loop opens and shuts faster as the parade goes on.
const first_period = 1.3
const last_period = 0.9

// The queue begins with the necklaces that have been thrown, and the one in the hand is next.
pub type Parade {
  pub readonly thrown: List<Necklace> = [],
  pub readonly twirl: Twirl? = none,
  pub readonly float_x: F64 = start,
  queue: Queue = Queue(),
  speed: F64 = 0.0,
  has_retired: Bool = false,
  spare_seconds: F64 = 0.0,
}
  // A necklace always has the beads that it was strung with, in the same order.
  claim every i in 0..@thrown.size { @thrown[i].beads == @queue.beads_at(i) }
  claim tangle.are_in_chains(@thrown)
  claim every necklace in @thrown { necklace.is_unmoved_if_still() }
  // The rider never throws, or twirls, a necklace that they haven't got.
  claim @thrown.size <= supply and (@twirl is none or @thrown.size < supply)

pub fn Parade.new() -> Parade {
  claim every position: Size { result.queue.beads_at(position) == beads.strand(position) }

  Parade {}
}

pub fn Parade.necklaces_left(self) -> Int { supply - @thrown.size }

pub fn Parade.progress(self) -> F64 { (@float_x - start) / (finish - start) }

pub fn Parade.shoulder(self) -> Vector { Vector { x: @float_x, y: 505.0, z: 200.0 } }

pub fn Parade.can_twirl(self) -> Bool {
  @necklaces_left() > 0 and @float_x < finish and not @has_retired
}

// The beads of the necklace that will be thrown next, if there's to be one.
pub fn Parade.beads_in_hand(self) -> List<Bead>? {
  if @can_twirl() or @twirl is not none { @queue.beads_at(@thrown.size) } else { none }
}

pub fn Parade.points_in_hand(self) -> List<Vector> {
  claim result.size == beads.bead_count

  (@twirl else Twirl {}).shape().map(point => point + @shoulder())
}

pub fn Parade.ask_for_purple(edit self) {
  spec could_start_twirl = old (@twirl is none and @can_twirl())
  claim if could_start_twirl { @holds_purple() }
  claim if not could_start_twirl or old @holds_purple() { identical(self, old self) }

  // It never costs or gains a throw, or changes what's been thrown.
  claim identical(self, Parade { ..old self, queue: @queue })
  claim terminates

  if @twirl is none and @can_twirl() { @queue.bring_purple_to(@thrown.size) }
}

spec fn Parade.holds_purple(self) -> Bool {
  @beads_in_hand() is some(held) and any bead in held { bead.color == :purple }
}

pub fn Parade.start_twirling(edit self) {
  claim identical(@thrown, old @thrown)
  claim identical(@queue, old @queue)

  if @twirl is none and @can_twirl() {
    @twirl = Twirl { period: first_period + (last_period - first_period) * @progress() }
  }
}

// The rider keeps the necklace.
pub fn Parade.stop_twirling(edit self) {
  claim @twirl is none and identical(@thrown, old @thrown)
  claim identical(@queue, old @queue)

  @twirl = none
}

pub fn Parade.release(edit self, aim: Vector) {
  // Only a twirl throws a necklace, and it throws just the one that was in the hand.
  claim @thrown.size == old @thrown.size + (if old @twirl is none { 0 } else { 1 })
  claim if old @twirl is not none { @thrown.last()?.beads == old @beads_in_hand() }
  claim @twirl is none

  // Each bead sets out from where it was in the hand, and the earlier necklaces are left alone.
  claim if old @twirl is not none {
    identical(@thrown[@thrown.size - 1].cord.points, old @points_in_hand())
  }

  claim identical(@thrown[..old @thrown.size], old @thrown)
  claim identical(@queue, old @queue)
  claim never panics

  whirl = @twirl else return
  target = Vector { x: aim.x, y: aim.y.clamp(highest_throw, street.ground) }
  @thrown.push(Necklace(@queue.beads_at(@thrown.size), @points_in_hand(), whirl.opening(), target))
  @twirl = none
}

// The rider throws no more, and the float goes straight to the end of the street.
pub fn Parade.retire(edit self) {
  claim not @can_twirl() and @twirl is none and identical(@thrown, old @thrown)
  claim identical(@queue, old @queue)

  @twirl = none
  @has_retired = true
}

// Time passes in ticks of one size, so that a throw lands the same way on any screen.
pub fn Parade.advance(edit self, seconds: F64) {
  claim @thrown.size == old @thrown.size
  claim identical(@queue, old @queue)
  claim never panics

  @roll(seconds)
  if edit @twirl is some(whirl) { whirl.seconds += seconds }
  @spare_seconds += seconds
  while @spare_seconds >= tangle.tick_seconds {
    @spare_seconds -= tangle.tick_seconds
    tangle.tick(edit @thrown)
  }
}

fn Parade.roll(edit self, seconds: F64) {
  pace = if @has_nothing_to_wait_for() { hurrying_speed } else { walking_speed }
  @speed += (pace - @speed) * min(1.0, 2.0 * seconds)

  // It brakes for the end of the street.
  @speed = min(@speed, 30.0 + 3.0 * (finish - @float_x))
  @float_x = min(finish, @float_x + @speed * seconds)
}

fn Parade.has_nothing_to_wait_for(self) -> Bool {
  not @can_twirl() and @twirl is none and @thrown.all(necklace => necklace.is_still())
}

pub fn Parade.is_over(self) -> Bool {
  // The score isn't final while a necklace is in a twirl, in the air or sliding off.
  claim if result {
    @twirl is none and not @can_twirl() and @thrown.all(thrown => thrown.is_still())
  }

  @float_x >= finish and @has_nothing_to_wait_for()
}

pub fn Parade.catches(self) -> List<Catch?> {
  claim result.size == @thrown.size
  claim every i, held in result { catches.is_fair(held, @thrown[i], @thrown, result[..i]) }

  // A necklace that has stopped and scores nothing is on the pavement or a floor, or on a hook.
  claim every i, necklace in @thrown {
    if necklace.is_still() and result[i] is none {
      solids.is_lying_down(necklace.cord.points) or necklace.hook is not none
    }
  }

  claim never panics

  catches.judge(@thrown)
}

// The tails that are safe to throw at. A drape's isn't, since it can't bear the weight.
pub fn Parade.safe_tails(self) -> List<Vector> {
  judged = @catches()
  tangle.tails(@thrown)
    .filter(tail => judged[tail.necklace]?.kind is some(:ringer | :link))
    .map(tail => tail.at)
}
