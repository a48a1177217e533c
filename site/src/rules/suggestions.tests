import ./ride { Ride }
import ./samples { listed_text, listed_word }

fn offered_after(text: Str) -> List<Suggestion> { suggestions_for(spot_at(text, text.size)) }

test "words that fit come first, and then the shortest" {
  expect offered_after("The PUM").map(suggestion => suggestion.fit).all(fit => fit == :too_high)
  expect offered_after("the moo").map(suggestion => suggestion.word)
    == ["moo", "mood", "moon", "moor", "mooed"]
  expect offered_after("the qx").is_empty()
}

test "a word fits just when the car would get home with it" (pick: u16) {
  (start, word) = (each("", "we ", "the old ", "young pirates sail far from "), listed_word(pick))
  if word.size == 1 and start.is_empty() { return }
  expected: Fit = match Ride.of(start + word) {
    some(ride) => if ride.is_home() { :fits } else { :too_high }
    none => :too_long
  }

  expect fit_after(letters.levels_of(start), word) == expected
}

test "a word is only offered as fitting if a real car gets to its end" (picks: List<u16>) {
  start = listed_text(picks, most_words: 2)
  before = "{each("", "zoo ")}{start} "
  spot = Spot { before, word: each("", "a", "fe"), after: each("", " zoo") }
  for offer in suggestions_for(spot).filter(offer => offer.fit == :fits) {
    if letters.levels_of(before + offer.word).size == 1 { continue }
    expect Ride.of(before + offer.word)?.is_home() == true
  }
}

test "ideas for the next word all fit, and there are none once nothing does" {
  ideas = offered_after("one ")
  expect ideas.size == 5 and ideas.all(idea => Ride.of("one {idea.word}")?.is_home() == true)
  expect offered_after("a ").is_empty()
}

test "a stall before a word takes the place of any other mark" {
  // On their own, "fed" would fit, "few" be too high, and both be too long in the second phrase.
  offers = offered_after(each("maze fe", "maze {"a ".repeat(27)}fe", "a a fe"))
  expect offers.size == 5 and offers.all(offer => offer.fit == :stalls_earlier)
}

test "a word replaces the one that's being typed, or is added after it" {
  expect spot_at("Wild, go", 8).complete("goose") == ("Wild, goose ", "")
  expect spot_at("wild ", 5).complete("goose") == ("wild goose ", "")
  expect spot_at("wild go, hen", 6).complete("goose") == ("wild goose", ", hen")
  expect append("wild ", "goose") == "wild goose" and append("", "goose") == "goose"
}

test "the word that's being typed is the whole of the one that the caret touches" (
  left: Text,
  right: Text,
) {
  (start, rest) = (left + each("", "a, ", "é-b"), each("", " a", "bé c") + right)
  spot = spot_at(start + rest, start.size)
  expect spot.before.size <= start.size and spot.after.size <= rest.size
  expect spot.word.chars.list().all(char => not phrase.is_separator(char))
  expect phrase.words_in(start + rest)
    == [spot.before, spot.word, spot.after].flat_map(part => phrase.words_in(part))
}

test "the letters after a word count toward the limit" {
  expect suggestions_for(spot_at("zeb {"a ".repeat(27)}", 3)).map(offer => offer.fit)
    == [:fits, :too_long]
}
