import ./park
import ./stage { Stage }

view Page() {
  <main class="dark">
    <header><h1>"The Alphabet Coaster"</h1></header>
    <Stage/>
    <label>
      "Your phrase" <input maxlength="80" value={park.text} on.input={park.set_text(value)}/>
    </label>
  </main>
}
