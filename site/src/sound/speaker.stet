// Playing single notes, and the switch that silences them.
import browser
import storage

live muted = storage.slot("is-muted", false)
pub live is_muted = @muted.value

// A browser allows sound only after a click or a key press, so this is made by the first of them.
var audio: AudioContext? = none

pub fn wake() {
  if @audio is none and window.supports("AudioContext") { @audio = AudioContext() }
}

pub fn toggle() { @muted.set(not @is_muted) }

// The time on the speaker's own clock, in seconds.
pub fn now() -> F64 { @audio?.current_time else 0.0 }

// A voice's `brightness` is the highest frequency that it lets through, and its `slide` is what its
// frequency is multiplied by over a note.
pub data Voice { wave: OscillatorType, volume: F64, brightness: F64 = 9000.0, slide: F64 = 1.0 }

// `pitch` is in semitones above middle C, and `at` is a time on the speaker's clock.
pub fn play(voice: Voice, pitch: Int, at: F64, seconds: F64) {
  context = @audio else return
  if @is_muted { return }
  frequency = 261.63 * (F64(pitch) / 12.0).exp2()
  tone = OscillatorNode(context, type: voice.wave)
  tone.frequency.set_value_at_time(frequency, at)
  tone.frequency.exponential_ramp_to_value_at_time(frequency * voice.slide, at + seconds)
  filter = BiquadFilterNode(context, frequency: voice.brightness)
  volume = GainNode(context, gain: 0.0)
  volume.gain.set_value_at_time(0.0, at)
  volume.gain.linear_ramp_to_value_at_time(voice.volume, at + 0.012)
  volume.gain.exponential_ramp_to_value_at_time(voice.volume * 0.3, at + seconds * 0.8)
  volume.gain.linear_ramp_to_value_at_time(0.0, at + seconds)
  tone.connect(filter)
  filter.connect(volume)
  volume.connect(context.destination)
  tone.start(at)
  tone.stop(at + seconds)
}
