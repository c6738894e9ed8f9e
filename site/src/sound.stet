// The music for the musical chairs: a note for each suspect who sits, and a chord for the thief.
import browser
import storage
import ./party { suspect_count }

live setting = storage.slot("musical-chairs-sound", true)

pub live is_on = @setting.value

pub fn toggle() { @setting.set(not @is_on) }

// A browser allows sound only after a click or a key press, so this is made for the first note.
var audio: AudioContext? = none

// Pitches are in semitones above the A below middle C. The tune tiptoes up a minor scale.
const tiptoe: [Int; suspect_count] = [0, 3, 5, 6, 7, 12]

pub fn lights_out() {
  pluck(-12, length: 0.6)
  pluck(-5, length: 0.6)
}

pub fn sit_down(rank: Int) { pluck(tiptoe[rank], delay: 0.2) }

pub fn reveal_thief() {
  pluck(7, delay: 0.8)
  pluck(4, delay: 1.1)
  for pitch in [-9, 3, 6, 12] { pluck(pitch, delay: 1.45, length: 1.8) }
}

fn pluck(pitch: Int, delay: F64 = 0.0, length: F64 = 0.3) {
  if not @is_on { return }
  if @audio is none and window.supports("AudioContext") { @audio = AudioContext() }
  context = @audio else return
  start = context.current_time + delay
  tone = OscillatorNode(context, frequency: 220.0 * 2.0.pow(F64(pitch) / 12.0), type: :triangle)
  volume = GainNode(context, gain: 0.0)
  volume.gain.set_value_at_time(0.0, start)
  volume.gain.linear_ramp_to_value_at_time(0.13, start + 0.01)
  volume.gain.exponential_ramp_to_value_at_time(0.001, start + length)
  tone.connect(volume)
  volume.connect(context.destination)
  tone.start(start)
  tone.stop(start + length)
}
