// Where sounds leave the game. It's a port, so that a test can listen.
import browser

pub port Speaker {
  // Plays the notes in quick succession.
  play(frequencies: [F64], shape: OscillatorType, loudness: F64)
}

// A browser allows sound only after a click or a key press, so this is made for the first note.
var audio: AudioContext? = none

pub data BrowserSpeaker {}

pub BrowserSpeaker is Speaker {
  fn play(self, frequencies: [F64], shape: OscillatorType, loudness: F64) {
    if speaker.audio is none and window.supports("AudioContext") { speaker.audio = AudioContext() }
    context = speaker.audio else return

    for i, frequency in frequencies {
      start = context.current_time + 0.06 * F64(i)
      tone = OscillatorNode(context, frequency: frequency, type: shape)
      volume = GainNode(context)
      volume.gain.set_value_at_time(loudness, start)
      volume.gain.exponential_ramp_to_value_at_time(0.001, start + 0.3)
      tone.connect(volume)
      volume.connect(context.destination)
      tone.start(start)
      tone.stop(start + 0.3)
    }
  }
}
