import test_tabs { css, role }
import ./edits { Edit, make_edit }
import ./visitor { offered, open_park, zebra_dare }

with test_tabs

test "a suggestion finishes the word that's being typed" {
  tab = open_park()
  tab.type("Your phrase", "the zebr")
  expect offered(tab) == ["zebra", "zebras"]
  expect tab.texts(css(".suggestion small")) == ["too high", "too high"]
  tab.press("down")
  tab.press("enter")
  expect tab.value("Your phrase") == "the zebra " and not tab.is_visible("Skip to the end")
}

test "Enter rides what was typed, and puts the suggestions away" {
  tab = open_park()
  tab.type("Your phrase", "wild horse")
  expect tab.is_visible(role(:option, "horses"))
  tab.press("enter")
  expect tab.value("Your phrase") == "wild horse" and tab.is_visible("Skip to the end")
  expect not tab.is_visible(role(:option, "horses"))
}

test "the word list is searched, and a word from it is added to the phrase" {
  tab = open_park()
  tab.type("Your phrase", "the")
  tab.click("Word list")
  tab.type("Search the words", "zebras")
  expect tab.texts(css("tbody td")) == ["zebras", "6", "Z", "A", "2"]
  tab.click("Add zebras")
  expect tab.value("Your phrase") == "the zebras" and tab.is_focused("Your phrase")
}

test "the word list can leave out what the car couldn't clear" {
  tab = open_park()
  tab.type("Your phrase", "the")
  tab.click("Word list")
  tab.type("Search the words", "panda")
  expect tab.texts(css(".pick")) == ["panda", "pandas"]
  tab.click("Only words that the car could clear next")
  expect tab.texts(css(".pick")) == ["panda"]
}

test "no new word is offered once the car has stalled" {
  tab = open_park()
  tab.type("Your phrase", "the old ")
  expect tab.count(css(".suggestion")) == 5
  for stalled in ["maze ", "the lazy dog "] {
    tab.type("Your phrase", stalled)
    expect tab.texts(css(".suggestion")) == []
  }
}

test "a word that's begun after a stall can be finished, and is marked" {
  tab = open_park()
  tab.type("Your phrase", "maze fe")
  expect offered(tab).has("fed")
  expect tab.texts(css(".suggestion small")) == List.filled(5, Text("stalls earlier"))
}

test "a word isn't blamed for a stall that comes after it" {
  tab = open_park()
  tab.type("Your phrase", "wild goo zoo")
  for _ in " zoo".bytes { tab.press("left") }
  tab.press("s")
  expect tab.texts(css(".suggestion")) == ["goose"]
}

const stall_notice = "The car stalls before the end of this phrase."

test "after a stall the narrowed word list is empty, and says why" {
  set_time_limit(120s)
  tab = open_park()
  tab.type("Your phrase", "maze")
  tab.click("Word list")
  expect tab.count(css(".pick")) > 0 and not tab.is_visible(stall_notice)
  tab.click("Only words that the car could clear next")
  expect tab.count(css(".pick")) == 0 and tab.is_visible(stall_notice)
  tab.type("Search the words", "fed")
  expect tab.count(css(".pick")) == 0 and tab.is_visible(stall_notice)
}

test "the word list doesn't speak of a stall when it's only that no word fits" {
  tab = open_park()
  tab.type("Your phrase", "a")
  tab.click("Word list")
  tab.click("Only words that the car could clear next")
  expect tab.count(css(".pick")) == 0 and not tab.is_visible(stall_notice)
}

test "the phrase is still there after a reload" {
  tab = open_park()
  tab.type("Your phrase", "Young pirates, sail fa")
  tab.reload()
  expect tab.value("Your phrase") == "Young pirates, sail fa"
}

test "a reload keeps the phrase, however it was made and however the page was opened" {
  set_time_limit(4m)
  tab = open_park(each("/", "/?ride=the-moon", "/?{zebra_dare}"))
  for way in Edit.all {
    before = tab.value("Your phrase")
    make_edit(tab, way)
    made = tab.value("Your phrase")
    tab.reload()
    expect (made == before) == (way == :putting_back) and tab.value("Your phrase") == made
  }
}

test "each tab keeps its own phrase" {
  set_time_limit(120s)
  (first, second) = (open_park(), open_park())
  first.type("Your phrase", "the moon")
  second.type("Your phrase", "zebra")
  for tab in [first, second] { tab.reload() }
  expect first.value("Your phrase") == "the moon" and second.value("Your phrase") == "zebra"
}

test "going back to an earlier word offers ways to finish that word" {
  tab = open_park()
  tab.type("Your phrase", "wild goo chase")
  for _ in " chase".bytes { tab.press("left") }
  tab.press("s")
  expect offered(tab) == ["goose"]
  tab.press("down")
  tab.press("enter")
  expect tab.value("Your phrase") == "wild goose chase"
}

test "a suggestion finishes the word at the caret, and changes nothing else" {
  set_time_limit(4m)
  tab = open_park()
  (before, after) = each(("", " old hens"), ("Café, ", "-hens!"), ("wise old ", ""))

  // The caret gets into the word by a key that types, or by keys that only move it.
  for (typed, rest, key) in [("ze", "", "b"), ("z", "b", "e"), ("ze", "b", "right")] {
    tab.type("Your phrase", before + typed + rest + after)
    for away in ["down", "escape"] { tab.press(away) }
    for _ in (rest + after).chars { tab.press("left") }
    tab.press(key)
    tab.press("down")
    expect offered(tab) == ["zebra", "zebras"]
    tab.press("enter")

    // The caret is left after the word, and after a space if that's the end of the phrase.
    tab.press("x")
    expect tab.value("Your phrase")
      == if after == "" { "{before}zebra x" } else { "{before}zebrax{after}" }
  }
}
