test "letter edits are the fewest letters put in, taken out or replaced" {
  for (from, to, edits) in [
    ("fish", "wish", 1),
    ("fish", "via", 3),
    ("chase", "cases", 2),
    ("birthday", "bird", 4),
    ("form", "from", 2),
    ("the", "zag", 3),
  ] {
    expect Step.swap(from, to).letter_edits() == edits
    expect Step.swap(to, from).letter_edits() == edits
  }
}

test "a draft adds up its changes, and an added or removed word counts its length" {
  draft = Draft.of([:add("we"), :swap("fish", "wish"), :keep("and"), :remove("chips")])
  expect (draft.text(), draft.changes, draft.edits) == ("we wish and", 3, 8)
}

test "drafts are ordered by changes, then letter edits, and then word by word" {
  drafts = [
    Draft.of([:swap("wit", "wet"), :keep("a")]),
    Draft.of([:swap("wit", "wits"), :keep("a")]),
    Draft.of([:swap("wit", "we"), :keep("a")]),
    Draft.of([:swap("wit", "web"), :keep("a")]),
    Draft.of([:swap("wit", "wet"), :remove("a")]),
    Draft.of([:swap("wit", "wet"), :swap("a", "i")]),
  ]
  (i, j) = (each(0..drafts.size), each(0..drafts.size))
  expect drafts[i].is_nearer_than(drafts[j]) == (i < j)
}
