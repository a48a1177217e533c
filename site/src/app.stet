import ./builder { Builder }
import ./report { Report }
import ./stage { Stage }

view Page() {
  <main class="dark">
    <header><h1>"The " <span>"Alphabet"</span> " Coaster"</h1></header>
    <Stage/>
    <div class="desk">
      <section class="workshop" aria-label="Your ride">
        <Builder/>
        <Report/>
      </section>
    </div>
  </main>
}
