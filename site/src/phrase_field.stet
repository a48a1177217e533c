// The field that the phrase is typed in, with suggestions under it.
import widgets/combobox
import ./park
import ./rules/suggestions { Suggestion }
import ./word_shape { WordShape }

pub view PhraseField() {
  var caret = 0

  live spot = suggestions.spot_at(park.text, @caret)
  live offered = suggestions.suggestions_for(@spot)
  live list = combobox.choices(@offered, on.pick: pick(value.word))

  fn pick(word: Str) {
    (start, rest) = @spot.complete(word)
    park.set_text(start + rest)
    @caret = start.size
    Window.place_caret("phrase", start)
  }

  fn follow_caret(selection: (Int, Int)?) { @caret = selection?.1 else park.text.size }

  fn press(key: KeyEvent) {
    // While a suggestion is highlighted, Enter has to pick that one.
    if @list.active is none { follow_caret(key.selection) }
    if not @list.press(key) and key.key == "Enter" { @list.close() }
  }

  <div>
    <input
      id="phrase"
      role="combobox"
      aria-label="Your phrase"
      aria-describedby="phrase-note"
      aria-autocomplete="list"
      aria-expanded={@list.is_showing}
      aria-controls={@list.id}
      aria-activedescendant={@list.active_id}
      placeholder="Type a phrase"
      maxlength={park.longest_text}
      autocomplete="off"
      autocapitalize="none"
      spellcheck="false"
      value={park.text}
      on.input={
        park.set_text(value)
        follow_caret(event.selection)
        @list.start_over()
      }
      on.keydown={press(event)}
      on.blur={@list.close()}
    />
    <combobox.Listbox list={@list} popup_label="Suggestions">
      view row(suggestion) { <SuggestionRow suggestion={suggestion}/> }
    </combobox.Listbox>
  </div>
}

view SuggestionRow(suggestion: Suggestion) {
  <div class="suggestion" class.unfit={suggestion.fit != :fits}>
    <WordShape word={suggestion.word}/>
    <span>{suggestion.word}</span>
    match suggestion.fit {
      :fits => {}
      :too_high => <small>"too high"</small>
      :too_long => <small>"too long"</small>
      :stalls_earlier => <small>"stalls earlier"</small>
    }
  </div>
}
