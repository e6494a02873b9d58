// A rider who plays by themselves, behind the title.
import ./parade { Parade }
import ./street
import ./vector { Vector }

// The rider throws at things this far ahead of the float, which is where the title doesn't hide
// them.
const nearest = -40.0
const furthest = 560.0

// A parade that's some way along, so that there's something to see at once.
pub fn warmed_up() -> Parade {
  var ride = Parade()
  for _ in 0..80 { advance(edit ride, 0.1) }
  ride
}

pub fn advance(edit ride: Parade, seconds: F64) {
  ride.advance(seconds)
  aim = next_target(ride) else return ride.stop_twirling()
  if ride.twirl is some(whirl) {
    if whirl.stage() == :open { ride.release(aim) }
  } else if not ride.thrown.any(necklace => necklace.is_flying()) {
    ride.start_twirling()
  }
}

// The end of a chain if there's one in reach, and otherwise a post.
fn next_target(ride: Parade) -> Vector? {
  tails = ride.safe_tails().filter(tail => is_in_reach(ride, tail))
  posts = street.balconies
    .flat_map(balcony => balcony.railing.posts.map(x => Vector {
      x,
      y: balcony.railing.rail - 22.0,
    }))
    .filter(post => is_in_reach(ride, post))
  if ride.thrown.size % 3 != 0 and tails.last() is some(tail) { tail } else { posts.last() }
}

fn is_in_reach(ride: Parade, target: Vector) -> Bool {
  nearest < target.x - ride.float_x < furthest
}
