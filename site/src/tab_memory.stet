// What a tab keeps through a reload: the phrase, and the rider who was last chosen.
//
// All the pages in a tab's history share its storage, so there are two copies, and every save
// writes both. The tab's copy is from whichever page saved last, and each page has its own too.
import browser
import json { Json }
import storage
import ./rules/riders

const sample: Text = "wild goose chase"

pub data Kept { phrase: Text, choice: Size? }
pub Kept is Json

var page_key = history_key()

// Both are saved at every key, so a notice that they couldn't be would never go away.
live tab_copy = slot_in_parts()

live page_copy = storage.slot<Kept?>(
  "alphabet-coaster-page-{@page_key}",
  none,
  area: :session,
  shows_notice: false,
)

// Each part has a key of its own, so that damage to one doesn't cost the other.
helper slot_in_parts() {
  live phrase = storage.slot("alphabet-coaster-phrase", sample, area: :session, shows_notice: false)

  live choice =
    storage.slot<Size?>("alphabet-coaster-rider", none, area: :session, shows_notice: false)

  pub live value = Kept { phrase: @phrase.value, choice: @choice.value }

  pub fn set(whole: Kept) {
    @phrase.set(whole.phrase)
    @choice.set(whole.choice)
  }
}

pub var kept = load()

// After Back or Forward the page's own copy wins, if it has one. After a reload or a link, the
// tab's does.
fn load() -> Kept {
  is_return = navigation()?.activation?.navigation_type == :traverse
  found = if is_return and @page_copy.value is some(own) { own } else { @tab_copy.value }
  Kept { ..found, choice: checked_choice(found.choice) }
}

// The queue is shown a stretch at a time, so there has to be room to number the rest of that.
fn checked_choice(stored: Size?) -> Size? {
  chosen = try stored
  if chosen <= Size.largest() - riders.regular_count { chosen } else { none }
}

pub fn keep_phrase(text: Str) {
  @kept.phrase = text
  save()
}

pub fn keep_choice(number: Size) {
  @kept.choice = number
  save()
}

// The tab's copy has to be of the page that's on show, for a reload. A page that the browser has
// cached comes back without loading again.
pub task save_when_shown {
  loop {
    save()
    await Window.wait_for(["pageshow"])
  }
}

fn save() {
  @tab_copy.set(@kept)
  @page_copy.set(@kept)
}

// The browser's name for this page's place in the history.
fn history_key() -> Text { navigation()?.current_entry?.key else "" }

fn navigation() -> Navigation? {
  if window.supports("navigation") { window.navigation } else { none }
}
