// The sounds of a throw, and of what comes of it.
import ../rules/catches
import ../rules/news { Event }
import ./speaker { Voice }

const bell = Voice { wave: :sine, volume: 0.13 }
const swish = Voice { wave: :triangle, volume: 0.07, slide: 3.0 }
const sigh = Voice { wave: :triangle, volume: 0.14, slide: 0.5 }

// A pentatonic scale, which suits whatever chord the band is on.
const scale: List<Int> = [12, 14, 16, 19, 21, 24, 26, 28, 31]

// This tells the player when to let go, without their looking.
pub fn loop_opens() { speaker.play(bell, 31, speaker.now(), 0.12) }

pub fn throw() { speaker.play(swish, 0, speaker.now(), 0.22) }

pub fn announce(event: Event) {
  match event {
    :caught(held) => run_up(catches.points(held) / 25 + 1)
    :slipped(_) => speaker.play(sigh, 4, speaker.now(), 0.5)
    :missed => {}
  }
}

fn run_up(notes: Int) {
  for i, pitch in scale[..min(notes, scale.size)] {
    speaker.play(bell, pitch, speaker.now() + 0.06 * F64(i), 0.3)
  }
}
