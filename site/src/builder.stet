// The field that the phrase is typed in.
import icons { Icon }
import ./park
import ./rules/phrase
import ./rules/wording

pub view Builder() {
  <form class="builder" on.submit={park.send_car()}>
    <div class="phrase">
      <input
        id="phrase"
        aria-label="Your phrase"
        aria-describedby="phrase-note"
        placeholder="Type a phrase"
        maxlength="60"
        autocomplete="off"
        autocapitalize="none"
        spellcheck="false"
        value={park.text}
        on.input={park.set_text(value)}
      />
      <button id="ride" class="primary" disabled={park.problem is not none}>
        <Icon name={icons.play}/>
        "Ride"
      </button>
    </div>
    <div class="notes">
      <Note/>
      <label>
        <input
          type="checkbox"
          role="switch"
          checked={park.shows_reach}
          on.change={park.set_shows_reach(checked)}
        />
        "Show the car's reach"
      </label>
    </div>
  </form>
}

view Note() {
  <p id="phrase-note" class.problem={park.problem is some(problem) and problem != :empty}>
    if park.problem is some(problem) {
      {wording.problem(problem)}
    } else {
      "{park.layout.signs.size} of {phrase.most_letters} letters · {wording.big_drops(park.layout.big_drops.size)}"
    }
  </p>
}
