// The hammer and the tower's bells, which are made from a few sine waves each.
import browser
import ./saved

// Well-timed sheets climb this scale, so a run of them plays a tune.
const scale = [523.3, 587.3, 659.3, 784.0, 880.0, 1046.5]
const chimes = [659.3, 523.3, 587.3, 392.0, 392.0, 587.3, 659.3, 523.3]

// Struck metal rings at these multiples of its pitch, and this loudly.
const overtones = [(1.0, 0.14), (2.76, 0.05), (5.4, 0.02)]

// A browser allows sound only after a click or a key press, so this is made for the first note.
var audio: AudioContext? = none

pub fn ring_true(sheets_used: Int) { ring(scale[sheets_used % scale.size], 0.0, 0.5) }

pub fn clank() { ring(130.0, 0.0, 0.25) }

pub fn peal() {
  for beat, pitch in chimes { ring(pitch, F64(beat) * 0.42, 2.2) }
}

fn ring(pitch: F64, delay: F64, seconds: F64) {
  if not saved.plays_sound { return }
  if @audio is none and window.supports("AudioContext") { @audio = AudioContext() }
  context = @audio else return
  start = context.current_time + delay
  for (multiple, loudness) in overtones {
    tone = OscillatorNode(context, frequency: pitch * multiple)
    volume = GainNode(context)
    volume.gain.set_value_at_time(loudness, start)
    volume.gain.exponential_ramp_to_value_at_time(0.0005, start + seconds)
    tone.connect(volume)
    volume.connect(context.destination)
    tone.start(start)
    tone.stop(start + seconds)
  }
}
