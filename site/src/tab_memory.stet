// What a tab keeps through a reload: the phrase, and the rider who was last chosen.
//
// All the pages in a tab's history share its storage. So each keeps a copy of its own too, and
// saves that again whenever Back or Forward returns to it.
import browser
import json { Json }
import storage

const sample: Text = "wild goose chase"

pub data Kept { phrase: Text, choice: Size? }
pub Kept is Json

// These are saved at every key, so a notice that they couldn't be would never go away.
live draft = storage.slot("alphabet-coaster-phrase", sample, area: :session, shows_notice: false)

live choice =
  storage.slot<Size?>("alphabet-coaster-rider", none, area: :session, shows_notice: false)

var page_key = history_key()

live own_copy = storage.slot<Kept?>(
  "alphabet-coaster-page-{@page_key}",
  none,
  area: :session,
  shows_notice: false,
)

pub var kept = left_here() else Kept { phrase: @draft.value, choice: @choice.value }

pub fn keep_phrase(text: Str) {
  @kept.phrase = text
  save()
}

pub fn keep_choice(number: Size) {
  @kept.choice = number
  save()
}

// A page that the browser has cached comes back without loading again.
pub task save_when_shown {
  loop {
    save()
    await Window.wait_for(["pageshow"])
  }
}

fn save() {
  @draft.set(@kept.phrase)
  @choice.set(@kept.choice)
  @own_copy.set(@kept)
}

// What this page had, if it's being loaded again for Back or Forward.
fn left_here() -> Kept? {
  is_return = navigation()?.activation?.navigation_type == :traverse
  if is_return { @own_copy.value } else { none }
}

// The browser's name for this page's place in the history.
fn history_key() -> Text { navigation()?.current_entry?.key else "" }

fn navigation() -> Navigation? {
  if window.supports("navigation") { window.navigation } else { none }
}
