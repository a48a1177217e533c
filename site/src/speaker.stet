// Every sound goes through this port, so that a test can listen to the page.
import browser

// The pitch is in hertz, and the delay in seconds.
pub data Tone {
  pitch: F64,
  shape: OscillatorType = :triangle,
  volume: F64,
  seconds: F64,
  delay: F64 = 0.0,
}

pub port Speaker {
  wake()
  start(tone: Tone)
}

// A browser only allows sound after a click or a key press, so this is made for the first ride.
var audio: AudioContext? = none

pub data BrowserSpeaker {}

pub BrowserSpeaker is Speaker {
  fn wake(self) {
    if speaker.audio is none and window.supports("AudioContext") { speaker.audio = AudioContext() }
  }

  fn start(self, tone: Tone) {
    context = speaker.audio else return
    start = context.current_time + tone.delay
    source = OscillatorNode(context, frequency: tone.pitch, type: tone.shape)
    fade = GainNode(context)
    fade.gain.set_value_at_time(tone.volume, start)
    fade.gain.exponential_ramp_to_value_at_time(0.001, start + tone.seconds)
    source.connect(fade)
    fade.connect(context.destination)
    source.start(start)
    source.stop(start + tone.seconds)
  }
}
