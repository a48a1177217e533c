// The page's sounds, and the button that turns them off.
import browser
import icons { Icon }
import storage
import ./rules/letters
import ./rules/music { Cue }

live is_muted = storage.slot("alphabet-coaster-muted", false)

// A browser only allows sound after a click or a key press, so this is made for the first ride.
var audio: AudioContext? = none

pub fn wake() {
  if @audio is none and window.supports("AudioContext") { @audio = AudioContext() }
}

pub fn play(cue: Cue) {
  if @is_muted.value { return }
  match cue {
    :clank => tone(70.0, :square, volume: 0.04, seconds: 0.05)
    :letter(level) => tone(music.pitch_of(level), :triangle, volume: 0.16, seconds: 0.9)
    :arrival => tune([14, 16, 18, 21], gap: 0.11)
    :stall => tune([9, 8, 7, 5], gap: 0.25)
  }
}

fn tune(notes: [letters.Level], gap: F64 = 0.1) {
  for i, level in notes {
    tone(music.pitch_of(level), :triangle, volume: 0.1, seconds: 0.6, delay: 0.3 + F64(i) * gap)
  }
}

fn tone(pitch: F64, shape: OscillatorType, volume: F64, seconds: F64, delay: F64 = 0.0) {
  context = @audio else return
  start = context.current_time + delay
  source = OscillatorNode(context, frequency: pitch, type: shape)
  fade = GainNode(context)
  fade.gain.set_value_at_time(volume, start)
  fade.gain.exponential_ramp_to_value_at_time(0.001, start + seconds)
  source.connect(fade)
  fade.connect(context.destination)
  source.start(start)
  source.stop(start + seconds)
}

pub view SoundButton() {
  <button
    class="ghost icon"
    aria-label="Mute"
    aria-pressed={@is_muted.value}
    on.click={@is_muted.set(not @is_muted.value)}
  >
    <Icon name={if @is_muted.value { icons.volume_x } else { icons.volume_2 }}/>
  </button>
}
