import test_tabs { css, role }
import ./visitor { open_park }

with test_tabs

test "the word list is searched, and a word from it is added to the phrase" {
  tab = open_park()
  tab.type("Your phrase", "the")
  tab.click("Word list")
  tab.type("Search the words", "zebras")
  expect tab.texts(css("tbody td")) == ["zebras", "6", "Z", "A", "2"]
  tab.click("Add zebras")
  expect tab.value("Your phrase") == "the zebras" and tab.is_focused("Your phrase")
}

test "the word list is sorted by letters, either way" {
  tab = open_park()
  tab.click("Word list")
  tab.type("Search the words", "zoo")
  for (first, last) in [("zoo", "zooming"), ("zooming", "zoo")] {
    tab.click(role(:button, "Letters"))
    listed = tab.texts(css(".pick"))
    expect listed.size == 8 and listed[0] == first and listed[7] == last
  }
}

test "the word list can leave out what the car couldn't clear" {
  tab = open_park()
  tab.type("Your phrase", "the")
  tab.click("Word list")
  tab.type("Search the words", "panda")
  expect tab.texts(css(".pick")) == ["panda", "pandas"]
  tab.click("Only words that the car could clear next")
  expect tab.texts(css(".pick")) == ["panda"]
}

const stall_notice = "The car stalls before the end of this phrase."

test "after a stall the narrowed word list is empty, and says why" {
  set_time_limit(120s)
  tab = open_park()
  tab.type("Your phrase", "maze")
  tab.click("Word list")
  expect tab.count(css(".pick")) > 0 and not tab.is_visible(stall_notice)
  tab.click("Only words that the car could clear next")
  expect tab.count(css(".pick")) == 0 and tab.is_visible(stall_notice)
  tab.type("Search the words", "fed")
  expect tab.count(css(".pick")) == 0 and tab.is_visible(stall_notice)
}

test "the word list doesn't speak of a stall when it's only that no word fits" {
  tab = open_park()
  tab.type("Your phrase", "a")
  tab.click("Word list")
  tab.click("Only words that the car could clear next")
  expect tab.count(css(".pick")) == 0 and not tab.is_visible(stall_notice)
}
