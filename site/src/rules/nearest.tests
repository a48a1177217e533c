import ./slow_mechanic { Found, Pick, vocabulary }
import ./words

type PhraseSize = Int where 1 <= it <= 5

fn nearest_to(text: Str) -> (Text, Int, Int) {
  draft = repair_of(phrase.words_in(text), words.all.map(word => Part(word)))
    else panic("some phrase gets home")
  (draft.text(), draft.changes, draft.edits)
}

test "the nearest repair may take any number of changes" {
  expect nearest_to("fish and chips") == ("wish and chips", 1, 1)
  expect nearest_to("the quick brown fox") == ("zag quick brown fog", 2, 4)
  expect nearest_to("happy birthday to you") == ("warp bird to bob", 3, 9)
  expect nearest_to("you ".repeat(10)) == ("you{" bob".repeat(9)}", 9, 18)
}

fn found_for(typed: [Text], listed: [Text]) -> Found? {
  draft = try repair_of(typed, listed.map(word => Part(word)))
  Found { words: draft.words, changes: draft.changes, edits: draft.edits }
}

test "it finds what a slow mechanic does" (picks: [Pick; 5], size: PhraseSize, extra: [Pick; 2]) {
  typed = picks[..size].map(pick => vocabulary[pick])
  listed = vocabulary.filter(word => typed.has(word) or extra.any(pick => vocabulary[pick] == word))
  found = found_for(typed, listed)
  match slow_mechanic.nearest_repair(typed, listed, most_changes: 3) {
    some(expected) => expect found == expected
    none => expect found is none or found is some(far) and far.changes > 3
  }
}

test "it agrees with the slow mechanic on every phrase of three words" {
  set_time_limit(2m)
  typed = [each(0..11), each(0..11), each(0..11)].map(pick => vocabulary[pick])
  expect found_for(typed, vocabulary)
    == slow_mechanic.nearest_repair(typed, vocabulary, most_changes: 3)
}
