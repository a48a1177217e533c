import ./samples { listed_word }

test "case, spaces and punctuation make no difference" {
  phrase = Phrase("  Wild,   GOOSE-chase! ")
  expect phrase.text() == "wild goose chase"
  expect phrase.levels == [22, 8, 11, 3, 6, 14, 14, 18, 4, 2, 7, 0, 18, 4]
}

test "the first word that isn't in the list is named" {
  expect problem_with("wild gooze chaze") == some(:unlisted("gooze"))
  expect problem_with("wild2") == some(:unlisted("wild2"))
  expect problem_with("wild café") == some(:unlisted("café"))
}

test "a phrase has from 2 to 32 letters" {
  expect problem_with(each("", "  ", "?!")) == some(:empty)
  expect problem_with("I") == some(:too_short)
  expect problem_with("we") is none
  expect problem_with("wild ".repeat(8)) is none
  expect problem_with("wild ".repeat(8) + "a") == some(:too_long(1))
}

test "any listed words that fit are accepted" (picks: List<u16>) {
  chosen = picks.map(listed_word)
  size = chosen.sum(word => word.size)
  expect (problem_with(chosen.join(" ")) is none) == (2 <= size <= 32)
}

test "a phrase can be pasted in its quotation marks" {
  expect problem_with("“Wild horses”") is none
}

// The marks of written English, as they're typed and as a phone or a word processor sets them.
const marks = ".,;:!?…-–—/\"“”()[] \u{a0}"

test "no run of punctuation before, between or after the words changes a phrase" (
  gaps: (List<u8>, List<u8>, List<u8>),
) {
  all = marks.chars.list()
  runs = [gaps.0, [u8(each(0..all.size))] + gaps.1, gaps.2].map(
    picks => picks.map(pick => "{all[Int(pick) % all.size]}").join("")
  )
  text = "{runs[0]}wild{runs[1]}horses{runs[2]}"
  expect problem_with(text) is none and Phrase(text) == Phrase("wild horses")
}

test "a sign that stands for letters isn't quietly left out" {
  word = each("we'll", "we’ll", "&", "r2d2", "hen@home", "100%")
  expect problem_with("wild {word}") == some(:unlisted(word))
}
