// The sounds of a throw, and of what comes of it.
import ../rules/catches
import ../rules/news { Event }
import ./speaker { Voice }

const bell = Voice { wave: :sine, volume: 0.13 }
const swish = Voice { wave: :triangle, volume: 0.07, slide: 3.0 }
const trumpet = Voice { wave: :sawtooth, volume: 0.05, brightness: 2600.0 }
const sigh = Voice { wave: :triangle, volume: 0.14, slide: 0.5 }

// A pentatonic scale, which suits whatever chord the band is on.
const scale: List<Int> = [12, 14, 16, 19, 21, 24, 26, 28, 31]

// This tells the player when to let go, without their looking.
pub fn loop_opens() { speaker.play(bell, 31, speaker.now(), 0.12) }

pub fn throw() { speaker.play(swish, 0, speaker.now(), 0.22) }

pub fn announce(event: Event) {
  match event {
    :caught(held) => run_up(catches.points(held) / 25 + 1)
    :slipped(_) => speaker.play(sigh, 4, speaker.now(), 0.5)
    :wish_granted => fanfare()
    :missed | :wish_lost => {}
  }
}

fn run_up(notes: Int) {
  for i, pitch in scale[..min(notes, scale.size)] {
    speaker.play(bell, pitch, speaker.now() + 0.06 * F64(i), 0.3)
  }
}

// Three quick notes and a held chord, which begin as a ringer's bells end.
fn fanfare() {
  start = speaker.now() + 0.3
  for i, pitch in [7, 12, 16] { speaker.play(trumpet, pitch, start + 0.11 * F64(i), 0.1) }
  for pitch in [12, 16, 19] { speaker.play(trumpet, pitch, start + 0.33, 0.7) }
}
