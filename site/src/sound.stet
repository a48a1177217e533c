// The page's sounds, and the button that turns them off.
import icons { Icon }
import storage
import ./rules/letters
import ./rules/music { Cue }
import ./speaker { Speaker, Tone }

live is_muted = storage.slot("alphabet-coaster-muted", false)

pub fn wake() { Speaker.wake() }

pub fn play(cue: Cue) {
  if @is_muted.value { return }
  match cue {
    :clank => Speaker.start(Tone { pitch: 70.0, shape: :square, volume: 0.04, seconds: 0.05 })
    :letter(level) =>
      Speaker.start(Tone { pitch: music.pitch_of(level), volume: 0.16, seconds: 0.9 })
    :arrival => tune([14, 16, 18, 21], gap: 0.11)
    :stall => tune([9, 8, 7, 5], gap: 0.25)
  }
}

fn tune(notes: [letters.Level], gap: F64 = 0.1) {
  for i, level in notes {
    delay = 0.3 + F64(i) * gap
    Speaker.start(Tone { pitch: music.pitch_of(level), volume: 0.1, seconds: 0.6, delay })
  }
}

pub view SoundButton() {
  <button
    class="ghost icon"
    aria-label="Mute"
    aria-pressed={@is_muted.value}
    on.click={@is_muted.set(not @is_muted.value)}
  >
    <Icon name={if @is_muted.value { icons.volume_x } else { icons.volume_2 }}/>
  </button>
}
