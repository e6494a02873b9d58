// A small brass band, which plays "When the Saints Go Marching In".
import ./speaker { Voice }

const beat_seconds = 0.31

// Each beat is handed to the speaker this long before it's due, since timers aren't punctual.
const lead_seconds = 0.15

const cornet = Voice { wave: :sawtooth, volume: 0.035, brightness: 1700.0 }
const tuba = Voice { wave: :sawtooth, volume: 0.09, brightness: 320.0 }
const banjo = Voice { wave: :square, volume: 0.009, brightness: 2200.0 }
const drum = Voice { wave: :sine, volume: 0.14, slide: 0.4 }

// There's a character for each beat. A letter is a note, "-" holds it, and "." is a rest.
const melody = ".CEFG---.CEFG---.CEFG-E-C-E-D---.EEDC--CE-G-GF--..EFG-E-C-D-C---"

// There's a chord for each bar of four beats.
const chords = "CCCCCCCGGCCFFCGC"

expect melody.size == 4 * chords.size

table pitch_of(letter: u8) -> Int? {
  'C'  => 0
  'D'  => 2
  'E'  => 4
  'F'  => 5
  'G'  => 7
  else => none
}

// Plays until the task that awaits it is stopped.
pub fn play() {
  var beat = 0, due = 0.0
  loop {
    now = speaker.now()
    if not now < due < now + 1.0 { due = now + lead_seconds }
    play_beat(beat, due)
    beat = (beat + 1) % melody.size
    due += beat_seconds
    await sleep(Duration.from_ms(((due - now - lead_seconds) * 1000.0).to_int_clamped(100, 500)))
  }
}

fn play_beat(beat: Int, at: F64) {
  if pitch_of(melody[beat]) is some(pitch) {
    speaker.play(cornet, pitch, at, 0.92 * beat_seconds * F64(beats_held(beat)))
  }

  root = pitch_of(chords[beat / 4]) else panic("a chord has no root")
  if beat % 2 == 0 {
    speaker.play(tuba, root - (if beat % 4 == 0 { 24 } else { 29 }), at, beat_seconds)
    speaker.play(drum, -14, at, 0.14)
  } else {
    for above in [0, 4, 7] { speaker.play(banjo, root + above - 12, at, 0.13) }
  }
}

fn beats_held(beat: Int) -> Int { melody.bytes.skip(beat + 1, ascii_set("-")) - beat }

expect [3, 4, 20, 60].map(beats_held) == [1, 4, 2, 4]
