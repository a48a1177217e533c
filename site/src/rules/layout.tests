test "each letter has a sign, and those of a word that isn't listed are marked" {
  expect Layout("we, qi").signs == [
    Sign { level: 22, word: 0, is_buildable: true },
    Sign { level: 4, word: 0, is_buildable: true },
    Sign { level: 16, word: 1, is_buildable: false },
    Sign { level: 8, word: 1, is_buildable: false },
  ]
}

test "letters past the limit are marked too" {
  expect Layout("zebra ".repeat(7)).signs.count(sign => not sign.is_buildable) == 3
}

test "the drawn track meets each letter, and stays between them" (text: Text, share: u8) {
  layout = Layout("{each("", "wild ")}{text}")
  for i, sign in layout.signs {
    expect layout.height_at(F64(i)) == F64(sign.level)
    next = layout.signs.get(i + 1)?.level else sign.level
    between = layout.height_at(F64(i) + F64(share) / 256.0)
    expect F64(min(sign.level, next)) <= between <= F64(max(sign.level, next))
  }
}

test "each big drop is tagged with its depth, where it's steepest" {
  expect Layout("young eagle").drop_tags() == [("↓10", 0.5), ("↓20", 2.5)]
  expect Layout("pond").drop_tags() == [("↓12", 2.5)]
}

test "each tag is on its own drop" (levels: List<letters.Level>) {
  layout = Layout(levels.map(level => letters.letter_at(level)).join(""))
  for i, tag in layout.drop_tags() {
    expect F64(layout.big_drops[i].from) < tag.1 < F64(layout.big_drops[i].to)
  }
}
