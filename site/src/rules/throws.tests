// What the rules' tests share.
import ./beads
import ./necklace { Necklace }
import ./parade { Parade }
import ./twirl { Twirl }
import ./vector { Vector }

// A necklace that's let go after a twirl of this many seconds, by a rider whose shoulder is at
// `from`. `number` is its position in the usual queue.
pub fn let_fly(seconds: F64, aim: Vector, from: Vector, number: Size = 0) -> Necklace {
  twirl = Twirl { seconds }
  Necklace(beads.strand(number), twirl.shape().map(bead => bead + from), twirl.opening(), aim)
}

// Moves a necklace on by itself, with no others to hook onto.
pub fn step_alone(edit necklace: Necklace) {
  necklace.step(necklace.cord.surroundings())
  necklace.watch(1.0 / 480.0)
}

pub fn run(edit parade: Parade, seconds: Int, frames_a_second: Int = 60) {
  for _ in 0..seconds * frames_a_second { parade.advance(1.0 / F64(frames_a_second)) }
}
