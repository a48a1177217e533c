import widgets/toasts
import ./builder { Builder }
import ./help { HelpButton }
import ./park
import ./queue
import ./report { Report }
import ./rider_card { RiderCard }
import ./sound { SoundButton }
import ./stage { Stage }

// Nothing is saved but a judged ride, the phrase in the field and the choices of rider and sound.
claim never uses Storage.set except [queue.judge, park.set_text, queue.call, sound.SoundButton]

view Page() {
  <main>
    <header>
      <h1>"The " <span>"Alphabet"</span> " Coaster"</h1>
      <p class="tally wide-only">{queue.pleased_count.with_noun("happy rider", "happy riders")}</p>
      <SoundButton/>
      <HelpButton/>
    </header>
    <Stage/>
    <div class="desk">
      <Builder/>
      <RiderCard/>
      <Report/>
    </div>
    <toasts.ToastList/>
  </main>
}
