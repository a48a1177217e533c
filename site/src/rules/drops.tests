fn depths(text: Str) -> List<Int> { drops_in(letters.levels_of(text)).map(drop => drop.depth) }

test "a drop runs over several letters, and across a space" {
  expect drops_in(letters.levels_of("to me")) == [Drop { from: 0, to: 3, depth: 15 }]
  expect depths("wild goose chase") == [14, 8, 16, 7, 14]
}

test "a doubled letter ends a drop" { expect depths("wood") == [8, 11] }

test "a track that never falls has no drops" {
  text = each("", "a", "almost", "aaa")
  expect depths(text) == [] and deepest_drop(letters.levels_of(text)) == 0
}

test "ten levels make a big drop, and nine don't" {
  expect count_big_drops(letters.levels_of("kajaza")) == 2
  expect deepest_drop(letters.levels_of("kazaja")) == 25
}
