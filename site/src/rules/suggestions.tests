import ./ride { Ride }

test "words that fit come first, and then the shortest" {
  expect suggestions_for("The PUM").map(suggestion => suggestion.fit).all(fit => fit == :too_high)
  expect suggestions_for("the moo").map(suggestion => suggestion.word)
    == ["moo", "mood", "moon", "moor", "mooed"]
  expect suggestions_for("the qx").is_empty()
}

test "a word fits just when the car would get home with it" (pick: u16) {
  (start, word) = (
    each("", "we ", "the old ", "young pirates sail far from "),
    words.all[Int(pick) % words.all.size],
  )
  if word.size == 1 and start.is_empty() { return }
  expected: Fit = match Ride.of(start + word) {
    some(ride) => if ride.is_home() { :fits } else { :too_high }
    none => :too_long
  }

  expect fit_after(letters.levels_of(start), word) == expected
}

test "ideas for the next word all fit, and there are none once nothing does" {
  ideas = suggestions_for("one ")
  expect ideas.size == 5 and ideas.all(idea => Ride.of("one {idea.word}")?.is_home() == true)
  expect suggestions_for("a ").is_empty()
}

test "a word replaces the one that's being typed, or is added after it" {
  expect complete("Wild, go", "goose") == "Wild, goose "
  expect complete("wild ", "goose") == "wild goose "
  expect append("wild ", "goose") == "wild goose" and append("", "goose") == "goose"
}
