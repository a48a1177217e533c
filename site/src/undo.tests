// What the browser's undo does to the phrase.
import test_tabs { BrowserTab }
import ./edits { Edit, make_edit }
import ./visitor { has_repair_lists, open_park, ride_and_ask }

with test_tabs

fn expect_undo_and_redo_to_change_nothing(tab: BrowserTab) {
  before = tab.screen()
  for key in ["ctrl+z", "ctrl+z", "ctrl+z", "ctrl+shift+z", "ctrl+shift+z"] {
    tab.press(key)
    expect tab.screen() == before
  }
}

test "however the page rewrote the field, undo changes nothing but what's typed after that" {
  set_time_limit(4m)
  tab = open_park()
  tab.type("Your phrase", "Fish and chip")

  // Undoing this cut would put its text back, beside whatever the field has by then.
  for key in ["ctrl+a", "ctrl+x", "ctrl+v"] { tab.press(key) }
  make_edit(tab, each(Edit.all.filter(way => way.is_rewrite)))
  rewritten = tab.value("Your phrase")
  expect_undo_and_redo_to_change_nothing(tab)
  ride_and_ask(tab)
  tab.click("Your phrase")
  expect_undo_and_redo_to_change_nothing(tab)

  for key in ["end", "s", "ctrl+z"] { tab.press(key) }
  expect tab.value("Your phrase") == rewritten
  tab.press("ctrl+shift+z")
  expect tab.value("Your phrase") == "{rewritten}s"
}

test "the player's typing can still be undone after a ride, if the page hasn't rewritten it" {
  tab = open_park()
  tab.type("Your phrase", "Fish and chips")
  tab.press("backspace")
  ride_and_ask(tab)
  tab.click("Put mine back")
  tab.press_in("Your phrase", "ctrl+z")
  expect tab.value("Your phrase") == "Fish and chips" and not has_repair_lists(tab)
}
