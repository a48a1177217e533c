// Where the caret is in the phrase's field, and which word it's at.
import browser
import ./park
import ./rules/suggestions

pub helper track() {
  // Its start and end, in bytes. They're the same for a plain caret.
  var selection = (0, 0)

  pub live spot = suggestions.spot_at(park.text, @selection.1)
  pub live spans_words = @selection.0 < @spot.before.size

  pub fn follow(reported: (Int, Int)?) {
    @selection = reported else (park.text.size, park.text.size)
  }

  // The browser tells of every move, whether by a key, a pointer or a finger.
  pub fn watch(field: HTMLInputElement) {
    document.on_selectionchange(_ => follow(selection_in(field)))
  }

  pub fn place_after(start: Str) {
    @selection = (start.size, start.size)
    Window.place_caret("phrase", start)
  }
}

// The browser counts in UTF-16 units.
fn selection_in(field: HTMLInputElement) -> (Int, Int)? {
  before = String.slice(field.value, 0, try field.selection_start)
  through = String.slice(field.value, 0, try field.selection_end)
  (before.size, through.size)
}
