// The game's sounds, which are all made from sliding tones.
import browser
import storage

live muted = storage.slot("muted", false)
pub live is_on = not @muted.value

// A browser allows sound only after a click or a key press, so this is made for the first tone.
var audio: AudioContext? = none

pub fn toggle() { @muted.set(@is_on) }

// Each letter of a word sounds a little higher than the last.
pub fn pick(position: Int) {
  pitch = 330.0 + 55.0 * F64(position)
  slide(pitch, pitch, seconds: 0.1)
}

pub fn snap(is_home: Bool) {
  slide(2200.0, 90.0, seconds: 0.08)
  slide(260.0, 900.0, seconds: 0.6, delay: 0.06)
  if not is_home { return }
  for i, pitch in [523.25, 659.25, 783.99, 1046.5] {
    slide(pitch, pitch, seconds: 0.5, delay: 0.9 + 0.11 * F64(i))
  }
}

fn slide(from: F64, to: F64, seconds: F64, delay: F64 = 0.0) {
  if not @is_on { return }
  if @audio is none and window.supports("AudioContext") { @audio = AudioContext() }
  context = @audio else return
  start = context.current_time + delay
  tone = OscillatorNode(context, type: :triangle)
  tone.frequency.set_value_at_time(from, start)
  tone.frequency.exponential_ramp_to_value_at_time(to, start + seconds)
  volume = GainNode(context)
  volume.gain.set_value_at_time(0.16, start)
  volume.gain.exponential_ramp_to_value_at_time(0.001, start + seconds)
  tone.connect(volume)
  volume.connect(context.destination)
  tone.start(start)
  tone.stop(start + seconds)
}
