// A few soft notes, all from one pentatonic scale, so that they never clash.
import browser
import storage

const scale = [0, 2, 4, 7, 9]
const lowest_hertz = 196.0

// A note is given by its steps up the scale, and this many make an octave.
pub const octave = scale.size

live setting = storage.slot("sound", true)
pub live is_on = @setting.value

// A browser allows sound only after a click or a key press, so this is made for the first note.
var audio: AudioContext? = none

pub fn toggle() { @setting.set(not @is_on) }

pub fn knock(step: Size) { play(step, 0.12) }

// The notes climb as the harvest nears the best that's possible.
pub fn pluck(count: Size, best: Size) { play(3 + count * 10 / max(best, 1), 0.3) }

pub fn fanfare(stars: Size) {
  for star in 0..stars { play(10 + star * 5 / 2, 1.0, delay: F64(star) * 0.14) }
}

fn play(step: Size, seconds: F64, delay: F64 = 0.0) {
  if not @is_on { return }
  if @audio is none and window.supports("AudioContext") { @audio = AudioContext() }
  context = @audio else return
  semitones = step / octave * 12 + scale[step % octave]
  frequency = lowest_hertz * (F64(semitones) / 12.0).exp2()
  tone = OscillatorNode(context, frequency: frequency, type: :triangle)
  volume = GainNode(context)
  start = context.current_time + delay
  volume.gain.set_value_at_time(0.12, start)
  volume.gain.exponential_ramp_to_value_at_time(0.001, start + seconds)
  tone.connect(volume)
  volume.connect(context.destination)
  tone.start(start)
  tone.stop(start + seconds)
}
