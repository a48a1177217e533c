// The built-in list of words that a ride may be built from.

// One word to a line, in lower case and in alphabetical order.
const word_file: Str = embed "words.txt"

pub const all: List<Text> = word_file.lines().map(line => Text(line))

pub fn is_listed(word: Str) -> Bool {
  claim if result {
    any listed in all { listed == word }
  }

  all.get(position_of(word)) == word
}

pub fn starting_with(prefix: Str) -> [Text] {
  // In the alphabet's order, "{" comes just after "z".
  all[position_of(prefix)..position_of("{prefix}\{")]
}

// Where a word is in the list, or where it would go.
fn position_of(word: Str) -> Size { all.partition_point(listed => listed < word) }
