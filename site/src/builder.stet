// The controls for building a ride and sending the car off.
import icons { Icon }
import ./park
import ./phrase_field { PhraseField }
import ./rules/phrase
import ./rules/suggestions
import ./rules/wording
import ./word_list { WordList }

pub view Builder() {
  var shows_words = false

  action add_word(word: Text) {
    restart if running

    park.set_text(suggestions.append(park.text, word))
    @shows_words = false

    // A dialog gives the focus back to its button as it closes, so this comes after that.
    await next_draw()
    Window.focus("phrase")
    Window.place_caret("phrase", park.text)
  }

  <form class="builder" on.submit={park.send_car()}>
    <div class="notes">
      <Note/>
      <label>
        <input
          type="checkbox"
          role="switch"
          checked={park.shows_reach}
          on.change={park.set_shows_reach(checked)}
        />
        "Show the car's reach"
      </label>
      <button type="button" class="small" on.click={@shows_words = true}>
        <Icon name={icons.book_open}/>
        "Word list"
      </button>
    </div>
    <div class="phrase">
      <PhraseField/>
      <button id="ride" class="primary" disabled={park.problem is not none}>
        <Icon name={icons.play}/>
        "Ride"
      </button>
    </div>
  </form>
  if @shows_words {
    <WordList on.pick={add_word(value)} on.close={@shows_words = false}/>
  }
}

view Note() {
  <p id="phrase-note" class.problem={park.problem is some(problem) and problem != :empty}>
    if park.problem is some(problem) {
      {wording.problem(problem)}
    } else {
      "{park.layout.signs.size} of {phrase.most_letters} letters · {wording.big_drops(park.layout.big_drops.size)}"
    }
  </p>
}
