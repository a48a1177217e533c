// The field that the phrase is typed in, with suggestions under it.
import widgets/combobox
import ./park
import ./rules/suggestions { Suggestion }
import ./word_shape { WordShape }

pub view PhraseField() {
  live offered = suggestions.suggestions_for(park.text)
  live list =
    combobox.choices(@offered, on.pick: park.set_text(suggestions.complete(park.text, value.word)))

  <div>
    <input
      id="phrase"
      role="combobox"
      aria-label="Your phrase"
      aria-describedby="phrase-note"
      aria-autocomplete="list"
      aria-expanded={@list.is_showing}
      aria-controls={@list.id}
      aria-activedescendant={@list.active_id}
      placeholder="Type a phrase"
      maxlength={park.longest_text}
      autocomplete="off"
      autocapitalize="none"
      spellcheck="false"
      value={park.text}
      on.input={
        park.set_text(value)
        @list.start_over()
      }
      on.keydown={if not @list.press(event) and event.key == "Enter" { @list.close() }}
      on.blur={@list.close()}
    />
    <combobox.Listbox list={@list} popup_label="Suggestions">
      view row(suggestion) { <SuggestionRow suggestion={suggestion}/> }
    </combobox.Listbox>
  </div>
}

view SuggestionRow(suggestion: Suggestion) {
  <div class="suggestion" class.unfit={suggestion.fit != :fits}>
    <WordShape word={suggestion.word}/>
    <span>{suggestion.word}</span>
    match suggestion.fit {
      :fits => {}
      :too_high => <small>"too high"</small>
      :too_long => <small>"too long"</small>
    }
  </div>
}
