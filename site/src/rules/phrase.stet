// Reading what the player typed as a phrase that can be built.
import ./letters { heights_in }
import ./words

pub const fewest_letters = 2
pub const most_letters = 32

// In bytes. This is room for the longest phrase with its spaces, and for some overflow to trim.
pub const longest_text = 80

pub type Problem = empty | unlisted(word: Text) | too_short | too_long(excess: Int)

pub type Phrase { pub readonly words: List<Text>, pub readonly levels: List<letters.Level> }
  claim every word in @words { words.is_listed(word) }
  claim @levels == heights_in(@words.join(" "))
  claim fewest_letters <= @levels.size <= most_letters

// The limits are written out, so that a slip in the constants is caught.
pub spec fn can_be_built(text: Str) -> Bool {
  2 <= heights_in(text).size <= 32 and every word in words_in(text) { words.is_listed(word) }
}

pub fn Phrase.new(text: Str) -> Phrase {
  claim succeeds == can_be_built(text)
  claim if succeeds {
    result.words == words_in(text) and result.levels == heights_in(text)
  }

  typed = words_in(text)
  if typed.is_empty() { fail Problem.empty }
  for word in typed {
    if not words.is_listed(word) { fail Problem.unlisted(word) }
  }

  levels = letters.levels_of(typed.join(" "))
  if levels.size < fewest_letters { fail Problem.too_short }
  if levels.size > most_letters { fail Problem.too_long(levels.size - most_letters) }
  Phrase { words: typed, levels }
}

pub fn Phrase.text(self) -> Text { @words.join(" ") }

// The word that the letter at this position is in.
pub fn Phrase.word_at(self, index: Int) -> Text {
  var end = 0
  for word in @words {
    end += word.size
    if index < end { return word }
  }

  panic("the position is one of the phrase's letters")
}

// Returns none if the text can be built.
pub fn problem_with(text: Str) -> Problem? {
  _ = Phrase(text) catch problem { return problem }
  none
}

// Text that didn't come through the field could be too long to draw.
pub fn cut_to_fit(text: Str) -> Text { text.first_bytes(longest_text) }

// Splits text at spaces and punctuation, in lower case. Any other sign stays in its word, so that
// "r2d2" or "café" is refused and not quietly built from some of its letters.
pub fn words_in(text: Str) -> List<Text> {
  // No letter is lost, added or moved.
  claim heights_in(result.join(" ")) == heights_in(text)

  var found = List<Text>(), word = ""
  proof letters.case_is_ignored(text)
  for char in text.lower_ascii().chars {
    invariant heights_in(found.join(" ")) + heights_in(word) + heights_in(_rest) == heights_in(text)

    if is_separator(char) {
      proof separators_have_no_height(char)
      finish_word(edit found, edit word)
    } else {
      word.push_char(char)
    }
  }

  finish_word(edit found, edit word)
  found
}

fn finish_word(edit found: List<Text>, edit word: Text) {
  claim word.is_empty()
  claim heights_in(found.join(" ")) == heights_in((old found).join(" ")) + heights_in(old word)

  if not word.is_empty() { found.push(replace(edit word, "")) }
}

proof fn separators_have_no_height(char: Char) {
  require is_separator(char)
  claim heights_in("{char}").size == 0
}

// An apostrophe isn't one, since it stands for missing letters.
pub fn is_separator(char: Char) -> Bool {
  char.is_space()
    or char is '\u{a0}' | ',' | '.' | '!' | '?' | ';' | ':' | '…' | '-' | '–' | '—' | '/'
    or char is '"' | '“' | '”' | '(' | ')' | '[' | ']'
}
