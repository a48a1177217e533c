// Letters as heights. A is at ground level, and each later letter is one level higher.

pub const top_level = 25

pub type Level = Int where 0 <= it <= top_level

// Returns none for anything but a letter from A to Z, in either case.
pub fn level_of(byte: u8) -> Level? {
  claim if byte is 'A'..='Z' { result == some(Int(byte) - 65) }
  claim if byte is 'a'..='z' { result == some(Int(byte) - 97) }
  claim if byte is not 'A'..='Z' | 'a'..='z' { result is none }

  match byte {
    'A'..='Z' => Int(byte - 'A')
    'a'..='z' => Int(byte - 'a')
    else => none
  }
}

// The height of each letter in order. Spaces and punctuation take up no track.
pub fn levels_of(text: Str) -> List<Level> {
  claim result == heights_in(text)

  text.bytes.filter_map(level_of)
}

// One height for each letter, in order, which is how far that letter comes after A.
pub spec fn heights_in(text: [u8]) -> List<Int> {
  opaque

  text
    .filter(byte => byte is 'A'..='Z' | 'a'..='z')
    .map(letter => Int(letter) - if letter <= 'Z' { Int('A') } else { Int('a') })
}

pub proof fn heights_follow_on(first: [u8], second: [u8]) {
  about heights_in(first + second)
  claim heights_in(first + second) == heights_in(first) + heights_in(second)
}

// The heights of some words, one after another.
pub spec fn levels_in(words: [Text]) -> List<Level> {
  opaque

  claim result == heights_in(words.join(" "))

  proof levels_are_heights(words.join(" "))

  words.join(" ").bytes.filter_map(level_of)
}

proof fn levels_are_heights(text: [u8]) { claim text.filter_map(level_of) == heights_in(text) }

pub proof fn words_follow_on(first: [Text], second: [Text]) {
  about levels_in(first + second)
  claim levels_in(first + second) == levels_in(first) + levels_in(second)
}

pub proof fn case_is_ignored(text: [u8]) {
  claim heights_in(text.lower_ascii()) == heights_in(text)
}

pub fn letter_at(level: Level) -> Text {
  claim result.size == 1 and Int(result[0]) == Int('A') + level

  "{Char(u8(65 + level))}"
}

expect levels_of("Az, by!") == [0, 25, 1, 24]
expect levels_of("@[`\{é 7") == []
expect letter_at(0) == "A" and letter_at(25) == "Z"
