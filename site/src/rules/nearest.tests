import ./slow_mechanic { Found, Pick, vocabulary }
import ./words

type PhraseSize = Int where 1 <= it <= 5

fn nearest_to(text: Str) -> (Text, Int, Int) {
  draft = repair_of(phrase.words_in(text), words.all.map(word => Part(word)))
    else panic("some phrase gets home")
  (draft.text(), draft.changes, draft.edits)
}

test "the nearest repair may take any number of changes" {
  expect nearest_to("fish and chips") == ("wish and chips", 1, 1)
  expect nearest_to("the quick brown fox") == ("zag quick brown fog", 2, 4)
  expect nearest_to("happy birthday to you") == ("warp bird to bob", 3, 9)
  expect nearest_to("you ".repeat(10)) == ("you{" bob".repeat(9)}", 9, 18)
}

// These are too far for the slow mechanic. The answers come from a separate, backward search.
test "long phrases that need many changes get the nearest repair" {
  (typed, repaired, changes, edits) = each(
    ("i ".repeat(32), "so{" i".repeat(30)}", 2, 3),
    ("up ".repeat(16), "zap{" up".repeat(9)}", 7, 14),
    ("any ham toy lid hey paw woe off die axe", "zag lid he paw woe off die ace", 5, 10),
    ("pulls weeps spicy slugs peppy sky", "yell weeps epic slugs peep ski", 4, 8),
    (
      "mug dry try toy his it ray hey oat air jig",
      "zag arc arc to his it rag he oat air jig",
      6,
      9,
    ),
  )
  expect nearest_to(typed) == (repaired, changes, edits)
}

fn found_for(typed: [Text], listed: [Text]) -> Found? {
  draft = try repair_of(typed, listed.map(word => Part(word)))
  Found { words: draft.words, changes: draft.changes, edits: draft.edits }
}

test "it finds what a slow mechanic does" (picks: [Pick; 5], size: PhraseSize, extra: [Pick; 2]) {
  typed = picks[..size].map(pick => vocabulary[pick])
  listed = vocabulary.filter(word => typed.has(word) or extra.any(pick => vocabulary[pick] == word))
  found = found_for(typed, listed)
  match slow_mechanic.nearest_repair(typed, listed, most_changes: 3) {
    some(expected) => expect found == expected
    none => expect found is none or found is some(far) and far.changes > 3
  }
}

test "it agrees with the slow mechanic on every phrase of three words" {
  set_time_limit(2m)
  typed = [each(0..11), each(0..11), each(0..11)].map(pick => vocabulary[pick])
  expect found_for(typed, vocabulary)
    == slow_mechanic.nearest_repair(typed, vocabulary, most_changes: 3)
}
