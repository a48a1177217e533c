// Finding words that could come next in a phrase.
import random
import ./letters { Level }
import ./phrase
import ./run
import ./words

pub const most_suggestions = 5

pub type Fit = fits | too_high | too_long

pub data Suggestion { word: Text, fit: Fit }

// How a word would do after some letters. It isn't blamed for a stall among those.
pub fn fit_after(before: [Level], word: Str) -> Fit {
  levels = before + letters.levels_of(word)
  if levels.size > phrase.most_letters { return :too_long }
  for index in max(before.size, 1)..levels.size {
    if not run.clears(levels[0], index, levels[index]) { return :too_high }
  }

  :fits
}

// Offers ways to finish the word that's being typed, or else some ideas for the next one.
pub fn suggestions_for(text: Str) -> List<Suggestion> {
  (done, partial) = split_last_word(text)
  before = letters.levels_of(done)
  var found = words.starting_with(partial.lower_ascii())
    .map(word => Suggestion { word, fit: fit_after(before, word) })

  if partial.is_empty() {
    found.retain(suggestion => suggestion.fit == :fits)
    var rng = random.new(before.sum(level => Int(level)) * 100 + before.size)
    return rng.sample(found, min(found.size, most_suggestions))
  }

  found.sort_by(suggestion => (Int(suggestion.fit), suggestion.word.size))
  found.truncate(most_suggestions)
  found
}

// Puts a word in place of the one that's being typed, ready for another to follow.
pub fn complete(text: Str, word: Str) -> Text { "{split_last_word(text).0}{word} " }

pub fn append(text: Str, word: Str) -> Text { "{text.trim()} {word}".trim() }

fn split_last_word(text: Str) -> (Text, Text) {
  var done = "", partial = ""
  for char in text.chars {
    partial.push_char(char)
    if phrase.is_separator(char) { done.add(replace(edit partial, "")) }
  }

  (done, partial)
}
