import widgets/toasts
import ./builder { Builder }
import ./help { HelpButton }
import ./park
import ./queue
import ./repair_lists { RepairLists }
import ./report { Report }
import ./rider_card { RiderCard }
import ./sharing { BrowserCopier, Copier }
import ./sound { SoundButton }
import ./speaker { BrowserSpeaker, Speaker }
import ./stage { Stage }
import ./tab_memory

with Speaker = BrowserSpeaker {}, Copier = BrowserCopier {}

// Nothing is saved but a judged ride, the phrase in the field and the choices of rider and sound.
claim never uses Storage.set except [
  queue.judge,
  park.remember_text,
  queue.call,
  tab_memory.save_when_shown,
  sound.SoundButton,
]

// Only the car's progress along a trip gets a ride judged, so asking and choosing never do.
claim never uses queue.judge except [park.keep_time, park.skip_to_end]

// No sound gets around `sound.play`, which is where Mute is obeyed.
claim never uses Speaker.start except [sound.play]

view Page() {
  <main>
    <header>
      <h1>"The " <span>"Alphabet"</span> " Coaster"</h1>
      <p class="tally wide-only">{queue.pleased_count.with_noun("happy rider", "happy riders")}</p>
      <SoundButton/>
      <HelpButton/>
    </header>
    <Stage/>
    <div class="desk">
      <Builder/>
      <RepairLists/>
      <RiderCard/>
      <Report/>
    </div>
    <toasts.ToastList/>
  </main>
}
