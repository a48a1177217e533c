import ./phrase

fn changes_for(words: [Text], vocabulary: Str, wishes: [Wish] = []) -> List<SingleChange> {
  all_for(words, wishes, vocabulary.words().map(word => Part(word)))
}

fn nearest_to(text: Str, vocabulary: Str) -> List<Text> {
  words = phrase.words_in(text)
  nearest_few(words, changes_for(words, vocabulary)).map(draft => draft.text())
}

test "a word may be swapped, removed or added anywhere, and each change counts its wishes" {
  found = changes_for(["we", "go"], "a go we", wishes: [:touch_ground, :long_ride(5)])
  expect found.map(change => (change.made_to(["we", "go"]).text(), change.granted)) == [
    ("we a go", 2),
    ("we go go", 1),
    ("we a", 1),
    ("we", 0),
    ("we go a", 2),
    ("we go go", 1),
  ]
}

test "the nearest three are in order, and no phrase is there twice" {
  expect nearest_to("we go", "a go we") == ["we a go", "we go a", "we"]
  expect nearest_to("we a", "a we") == ["we", "we a a"]
}

test "a repair has 2 to 32 letters" {
  expect nearest_to("i i", "i") == []
  expect nearest_to("a ".repeat(32), "a i ha") == ["i{" a".repeat(31)}"]
}
