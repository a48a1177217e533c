import test_tabs
import ./edits { Edit, make_edit }
import ./visitor { open_park, phrase_note, zebra_dare }

with test_tabs

test "the phrase is still there after a reload" {
  tab = open_park()
  tab.type("Your phrase", "Young pirates, sail fa")
  tab.reload()
  expect tab.value("Your phrase") == "Young pirates, sail fa"
}

test "a reload keeps the phrase, however it was made and however the page was opened" {
  set_time_limit(4m)
  tab = open_park(each("/", "/?ride=the-moon", "/?{zebra_dare}"))
  for way in Edit.all {
    before = tab.value("Your phrase")
    make_edit(tab, way)
    made = tab.value("Your phrase")
    tab.reload()
    expect (made == before) == (way == :putting_back) and tab.value("Your phrase") == made
  }
}

test "each tab keeps its own phrase" {
  set_time_limit(120s)
  (first, second) = (open_park(), open_park())
  first.type("Your phrase", "the moon")
  second.type("Your phrase", "zebra")
  for tab in [first, second] { tab.reload() }
  expect first.value("Your phrase") == "the moon" and second.value("Your phrase") == "zebra"
}

test "a phrase that can't be built can't be ridden" {
  tab = open_park()
  for (text, note) in [
    ("", "A is the lowest, and Z the highest."),
    ("wild gooze", "“gooze” isn't in the word list."),
    ("I", "A ride needs at least 2 letters."),
    ("zebra zebra zebra zebra zebra zebra zoo", "That's 1 letter over the limit of 32."),
  ] {
    tab.type("Your phrase", text)
    tab.press("enter")
    expect phrase_note(tab) == note
    expect tab.is_disabled("Ride") and not tab.is_visible("Skip to the end")
  }
}
