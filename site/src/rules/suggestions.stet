// Finding words that could go in a phrase, where the player is typing.
import random
import ./letters { Level }
import ./phrase
import ./run
import ./words

pub const most_suggestions = 5

pub type Fit = fits | too_high | too_long | stalls_earlier

pub data Suggestion { word: Text, fit: Fit }

// Some text, cut on both sides of the word that's being typed. That's empty between two words.
pub data Spot { before: Text, word: Text, after: Text }

// The caret is a number of bytes into the text.
pub fn spot_at(text: Str, caret: Int) -> Spot {
  // Nothing that was typed is lost or moved.
  claim result.before + result.word + result.after == text

  var spot = Spot { before: "", word: "", after: "" }
  for char in text.chars {
    invariant spot.before + spot.word + spot.after + _rest == text

    if not spot.after.is_empty() {
      spot.after.push_char(char)
    } else if not phrase.is_separator(char) {
      spot.word.push_char(char)
    } else if spot.before.size + spot.word.size < caret {
      spot.before.add("{replace(edit spot.word, "")}{char}")
    } else {
      spot.after.push_char(char)
    }
  }

  spot
}

// Puts a word in place of the one that's being typed. Returns the text on each side of the caret,
// which at the end of the phrase is ready for another word.
pub fn Spot.complete(self, word: Str) -> (Text, Text) {
  if @after.is_empty() { ("{@before}{word} ", "") } else { ("{@before}{word}", @after) }
}

// How a word would do after some letters. It isn't blamed for a stall among any that follow it.
pub fn fit_after(before: [Level], word: Str, letters_to_follow: Size = 0) -> Fit {
  spec through_word = before + letters.levels_of(word)
  claim (result == :fits)
    == (run.clears_every_letter(through_word) and through_word.size + letters_to_follow <= 32)
  claim (result == :stalls_earlier) == not run.clears_every_letter(before)

  if run.stalls_in(before) { return :stalls_earlier }
  levels = before + letters.levels_of(word)
  if levels.size + letters_to_follow > phrase.most_letters { return :too_long }
  if run.stalls_in(levels) { :too_high } else { :fits }
}

// Offers ways to finish the word that's being typed, or else some ideas for a new one.
pub fn suggestions_for(spot: Spot) -> List<Suggestion> {
  // Nobody is led to build on a word that the car can't get to the end of.
  claim every offer in result {
    if offer.fit == :fits {
      run.clears_every_letter(letters.levels_of(spot.before) + letters.levels_of(offer.word))
    }
  }

  before = letters.levels_of(spot.before)
  letters_to_follow = letters.levels_of(spot.after).size
  var found = words.starting_with(spot.word.lower_ascii()).map(word => Suggestion {
    word,
    fit: fit_after(before, word, letters_to_follow: letters_to_follow),
  })

  if spot.word.is_empty() {
    found.retain(suggestion => suggestion.fit == :fits)
    var rng = random.new(before.sum(level => Int(level)) * 100 + before.size)
    return rng.sample(found, min(found.size, most_suggestions))
  }

  found.sort_by(suggestion => (Int(suggestion.fit), suggestion.word.size))
  found.truncate(most_suggestions)
  found
}

pub fn append(text: Str, word: Str) -> Text { "{text.trim()} {word}".trim() }
