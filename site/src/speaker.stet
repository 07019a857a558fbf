// Makes the sound of struck metal, from a few sine waves. It's a port, so that tests can listen.
import browser

// Struck metal rings at these multiples of its pitch, and this loudly.
const overtones = [(1.0, 0.14), (2.76, 0.05), (5.4, 0.02)]

pub port Speaker {
  // The note begins after `delay` seconds, and dies away over `seconds`.
  ring(pitch: F64, delay: F64, seconds: F64)

  // Stops every note, including those that haven't begun.
  hush()
}

// A browser allows sound only after a click or a key press, so this is made for the first note.
var audio: AudioContext? = none

// Every note goes through this, so unplugging it silences them all.
var mixer: GainNode? = none

pub data BrowserSpeaker {}

pub BrowserSpeaker is Speaker {
  fn ring(self, pitch: F64, delay: F64, seconds: F64) {
    if speaker.audio is none and window.supports("AudioContext") { speaker.audio = AudioContext() }
    context = speaker.audio else return
    output = speaker.mixer else GainNode(context)
    output.connect(context.destination)
    speaker.mixer = output

    start = context.current_time + delay
    for (multiple, loudness) in overtones {
      tone = OscillatorNode(context, frequency: pitch * multiple)
      volume = GainNode(context)
      volume.gain.set_value_at_time(loudness, start)
      volume.gain.exponential_ramp_to_value_at_time(0.0005, start + seconds)
      tone.connect(volume)
      volume.connect(output)
      tone.start(start)
      tone.stop(start + seconds)
    }
  }

  fn hush(self) {
    output = speaker.mixer else return
    output.disconnect()
    speaker.mixer = none
  }
}
