// The field that the phrase is typed in, with suggestions under it.
import browser
import widgets/combobox
import ./caret_tracker
import ./park
import ./rules/phrase
import ./rules/suggestions { Suggestion }
import ./undo
import ./word_shape { WordShape }

pub view PhraseField() {
  live caret = caret_tracker.track()
  live undo_guard = undo.guard()
  live offered = if @caret.spans_words { [] } else { suggestions.suggestions_for(@caret.spot) }
  live list = combobox.choices(@offered, on.pick: pick(value.word))

  fn pick(word: Str) {
    (start, rest) = @caret.spot.complete(word)
    @undo_guard.note_pick(start + rest)
    park.set_text(start + rest)
    @caret.place_after(start)
  }

  fn press(key: KeyEvent) {
    // A key can come before the news of the move that the last one made.
    @caret.follow(key.selection)
    if not @list.press(key) and key.key == "Enter" { @list.close() }
  }

  <div>
    // A new key throws this field away and makes another, which is how its undo steps are dropped.
    <input
      id="phrase"
      key={@undo_guard.field_key}
      role="combobox"
      aria-label="Your phrase"
      aria-describedby="phrase-note"
      aria-autocomplete="list"
      aria-expanded={@list.is_showing}
      aria-controls={@list.id}
      aria-activedescendant={@list.active_id}
      placeholder="Type a phrase"
      maxlength={phrase.longest_text}
      autocomplete="off"
      autocapitalize="none"
      spellcheck="false"
      value={park.text}
      on.mount={@caret.watch(element)}
      on.beforeinput={@undo_guard.refuse_after_pick(event)}
      on.input={
        @undo_guard.note_typing(value)
        park.set_text(value)
        @caret.follow(event.selection)
        @list.start_over()
      }
      on.keydown={press(event)}
      on.blur={@list.close()}
    />
    <combobox.Listbox list={@list} popup_label="Suggestions">
      view row(suggestion) { <SuggestionRow suggestion={suggestion}/> }
    </combobox.Listbox>
  </div>
}

view SuggestionRow(suggestion: Suggestion) {
  <div class="suggestion" class.unfit={suggestion.fit != :fits}>
    <WordShape word={suggestion.word}/>
    <span>{suggestion.word}</span>
    match suggestion.fit {
      :fits => {}
      :too_high => <small>"too high"</small>
      :too_long => <small>"too long"</small>
      :stalls_earlier => <small>"stalls earlier"</small>
    }
  </div>
}
