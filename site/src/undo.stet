// Keeps the browser's undo to the player's own typing. The browser doesn't know when the page has
// rewritten the field, and would replay its steps on text that they weren't made for.
//
// There are two defenses. Most rewrites get a new field, which has no steps. A picked suggestion
// keeps its field, so that a phone's keyboard stays up, and undo is refused until the next typing.
import browser
import ./park

// The field has to report each change of its own, as any other is taken for a rewrite.
pub helper guard() {
  // The field is replaced whenever this changes.
  pub var field_key = 0

  var known_text = park.text
  var has_just_picked = false

  task replace_rewritten_field {
    restart on park.text

    if park.text != @known_text { @field_key += 1 }
    @known_text = park.text
  }

  pub fn note_typing(text: Str) {
    @has_just_picked = false
    @known_text = text
  }

  pub fn note_pick(text: Str) {
    if text != @known_text { @has_just_picked = true }
    @known_text = text
  }

  pub fn refuse_after_pick(change: TextEvent) {
    if @has_just_picked and change.input_type is "historyUndo" | "historyRedo" {
      change.prevent_default()
    }
  }
}
