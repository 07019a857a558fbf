// The hammer and the tower's bells.
import ./saved
import ./speaker { Speaker }

// Well-timed sheets climb this scale, so a run of them plays a tune.
const scale = [523.3, 587.3, 659.3, 784.0, 880.0, 1046.5]
const chimes = [659.3, 523.3, 587.3, 392.0, 392.0, 587.3, 659.3, 523.3]

pub fn ring_true(sheets_used: Int) { ring(scale[sheets_used % scale.size], 0.0, 0.5) }

pub fn clank() { ring(130.0, 0.0, 0.25) }

pub fn peal() {
  for beat, pitch in chimes { ring(pitch, F64(beat) * 0.42, 2.2) }
}

fn ring(pitch: F64, delay: F64, seconds: F64) {
  if saved.plays_sound { Speaker.ring(pitch, delay, seconds) }
}

// A peal is handed over all at once, and would otherwise ring on.
task hush_when_muted {
  run while not saved.plays_sound

  Speaker.hush()
}
