test "the list is in order, with no repeats, and has only lower-case letters" {
  for i in 1..all.size { expect all[i - 1] < all[i] }
  for word in all {
    expect word.size > 0 and word.bytes.all(byte => byte is 'a'..='z')
  }
}

test "every word in the list is found, and nothing else is" {
  expect all.all(is_listed)
  expect not is_listed(each("", "zzz", "wil", "wildd", "Wild", "wild goose"))
}

test "words are found by how they start" {
  expect starting_with("zoo") == ["zoo", "zoom", "zoomed", "zooming", "zooms", "zoos"]
  expect starting_with("qx").is_empty()
  expect starting_with("").size == all.size
  prefix = each("a", "whiz", "z", "é")
  expect starting_with(prefix) == all.filter(word => word.starts_with(prefix))
}
