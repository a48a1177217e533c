// The field that the phrase is typed in, with suggestions under it.
import browser
import widgets/combobox
import ./park
import ./rules/phrase
import ./rules/suggestions { Suggestion }
import ./undo
import ./word_shape { WordShape }

pub view PhraseField() {
  // Its start and end, in bytes. They're the same for a plain caret.
  var selection = (0, 0)

  live undo_guard = undo.guard()
  live spot = suggestions.spot_at(park.text, @selection.1)
  live spans_words = @selection.0 < @spot.before.size
  live offered = if @spans_words { [] } else { suggestions.suggestions_for(@spot) }
  live list = combobox.choices(@offered, on.pick: pick(value.word))

  fn pick(word: Str) {
    (start, rest) = @spot.complete(word)
    @undo_guard.note_pick(start + rest)
    park.set_text(start + rest)
    @selection = (start.size, start.size)
    Window.place_caret("phrase", start)
  }

  fn follow_caret(reported: (Int, Int)?) {
    @selection = reported else (park.text.size, park.text.size)
  }

  // The browser tells of every move, whether by a key, a pointer or a finger.
  fn watch_caret(field: HTMLInputElement) {
    document.on_selectionchange(_ => follow_caret(selection_in(field)))
  }

  fn press(key: KeyEvent) {
    // A key can come before the news of the move that the last one made.
    follow_caret(key.selection)
    if not @list.press(key) and key.key == "Enter" { @list.close() }
  }

  <div>
    // A new key throws this field away and makes another, which is how its undo steps are dropped.
    <input
      id="phrase"
      key={@undo_guard.field_key}
      role="combobox"
      aria-label="Your phrase"
      aria-describedby="phrase-note"
      aria-autocomplete="list"
      aria-expanded={@list.is_showing}
      aria-controls={@list.id}
      aria-activedescendant={@list.active_id}
      placeholder="Type a phrase"
      maxlength={phrase.longest_text}
      autocomplete="off"
      autocapitalize="none"
      spellcheck="false"
      value={park.text}
      on.mount={watch_caret(element)}
      on.beforeinput={@undo_guard.refuse_after_pick(event)}
      on.input={
        @undo_guard.note_typing(value)
        park.set_text(value)
        follow_caret(event.selection)
        @list.start_over()
      }
      on.keydown={press(event)}
      on.blur={@list.close()}
    />
    <combobox.Listbox list={@list} popup_label="Suggestions">
      view row(suggestion) { <SuggestionRow suggestion={suggestion}/> }
    </combobox.Listbox>
  </div>
}

// The browser counts in UTF-16 units.
fn selection_in(field: HTMLInputElement) -> (Int, Int)? {
  before = String.slice(field.value, 0, try field.selection_start)
  through = String.slice(field.value, 0, try field.selection_end)
  (before.size, through.size)
}

view SuggestionRow(suggestion: Suggestion) {
  <div class="suggestion" class.unfit={suggestion.fit != :fits}>
    <WordShape word={suggestion.word}/>
    <span>{suggestion.word}</span>
    match suggestion.fit {
      :fits => {}
      :too_high => <small>"too high"</small>
      :too_long => <small>"too long"</small>
      :stalls_earlier => <small>"stalls earlier"</small>
    }
  </div>
}
