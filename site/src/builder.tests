import test_tabs
import ./visitor { open_park, phrase_note }

with test_tabs

test "a phrase that can't be built can't be ridden" {
  tab = open_park()
  for (text, note) in [
    ("", "A is the lowest, and Z the highest."),
    ("wild gooze", "“gooze” isn't in the word list."),
    ("I", "A ride needs at least 2 letters."),
    ("zebra zebra zebra zebra zebra zebra zoo", "That's 1 letter over the limit of 32."),
  ] {
    tab.type("Your phrase", text)
    tab.press("enter")
    expect phrase_note(tab) == note
    expect tab.is_disabled("Ride") and not tab.is_visible("Skip to the end")
  }
}
