import test_tabs { BrowserTab, css, wait }
import ./visitor {
  ask_about, choose_repair, has_repair_lists, headline, is_in_window, open_park, ride_and_ask,
  ride_and_skip, ride_to_the_end, rider_name, stored_answers, tally, track_name, zebra_dare,
}

with test_tabs

const ask = "Ask the mechanic"
const nothing_grants_more = "No single change grants more wishes."

fn to_get_home(tab: BrowserTab) -> List<Text> { tab.texts(css(".to-get-home .repaired")) }
fn to_grant_more(tab: BrowserTab) -> List<Text> { tab.texts(css(".to-grant-more .repaired")) }
fn counts(tab: BrowserTab) -> List<Text> { tab.texts(css(".granted")) }
fn marked(tab: BrowserTab) -> List<Text> { tab.texts(css("[aria-pressed=true] .repaired")) }

test "the mechanic can be asked once the result is shown, and says nothing before that" {
  tab = open_park()
  tab.type("Your phrase", "Fish, and CHIPS!")
  expect not tab.is_visible(ask)
  tab.click("Ride")
  wait(1s)
  expect not tab.is_visible(ask)
  tab.click("Skip to the end")
  expect not has_repair_lists(tab)

  tab.click(ask)
  expect tab.texts(css("#repairs h3")).map(title => title.lower_ascii())
    == ["to get home", "to grant more wishes"]
  expect to_get_home(tab) == ["wish and chips", "wash and chips", "we fish and chips"]
  expect to_grant_more(tab) == ["via and chips", "weigh and chips", "which and chips"]
  expect counts(tab)
    == List<Text>.filled(3, "Wishes: 0 of 1") + List<Text>.filled(3, "Wishes: 1 of 1")
  expect tab.texts(css("#repairs ins")) == ["wish", "wash", "we", "via", "weigh", "which"]
  expect tab.texts(css(".to-get-home .changes"))
    == ["“wish” for “fish”", "“wash” for “fish”", "“we” added"]
  expect marked(tab) == [] and headline(tab) == ["The car never got going."]
}

test "choosing a row builds it without riding it, and the player's own text can be put back" {
  set_time_limit(2m)
  tab = open_park()
  ask_about(tab, "Fish, and CHIPS!")
  lists = tab.texts(css("#repairs li"))
  choose_repair(tab, "wish and chips")
  expect tab.value("Your phrase") == "wish and chips" and marked(tab) == ["wish and chips"]
  expect track_name(tab) == "A coaster through the letters W I S H A N D C H I P S"
  choose_repair(tab, "via and chips")
  expect tab.value("Your phrase") == "via and chips" and marked(tab) == ["via and chips"]
  expect track_name(tab) == "A coaster through the letters V I A A N D C H I P S"

  wait(15s)
  expect headline(tab) == [] and not tab.is_visible("Skip to the end")
  expect tab.texts(css("#repairs li")) == lists and tally(tab) == "0 happy riders"
  expect stored_answers(tab) is none

  tab.click("Put mine back")
  expect tab.value("Your phrase") == "Fish, and CHIPS!" and marked(tab) == []
  expect track_name(tab) == "A coaster through the letters F I S H A N D C H I P S"
  expect tab.texts(css("#repairs li")) == lists

  choose_repair(tab, "via and chips")
  tab.reload()
  expect tab.value("Your phrase") == "via and chips" and not has_repair_lists(tab)
  expect tally(tab) == "0 happy riders"
  ride_and_skip(tab)
  expect tally(tab) == "1 happy rider" and not tab.is_visible(ask)
}

test "a ride that got home has one list, which is for the rider whose turn it is" {
  set_time_limit(2m)
  tab = open_park()
  ask_about(tab, "wild goose chase")
  expect tab.count(css(".to-get-home")) == 0
  expect to_grant_more(tab) == ["wild goose cafe", "wild goose cage", "wild goose cake"]
  tab.press_in("Your phrase", "s")
  expect not has_repair_lists(tab)

  ask_about(tab, "wild goose chase")
  tab.click("Rider 1")
  expect has_repair_lists(tab)
  tab.click("Rider 3")
  expect not has_repair_lists(tab)
  ask_about(tab, "wild goose chase")
  expect to_grant_more(tab) == ["wild goose chases", "wild goose cases", "wild goose chase as"]
  expect counts(tab) == List<Text>.filled(3, "Wishes: 2 of 2")
}

test "a list may be short, or have no rows" {
  set_time_limit(2m)
  tab = open_park()
  ask_about(tab, "young dragons breathe fire again")
  expect tab.count(css("#repairs li")) == 0 and tab.is_visible(nothing_grants_more)
  ask_about(tab, "you ".repeat(10))
  expect to_get_home(tab) == ["you{" bob".repeat(9)}"] and tab.is_visible(nothing_grants_more)
  expect tab.texts(css(".changes")) == ["“bob” for “you” (9 times)"]
  tab.click("Rider 10")
  ask_about(tab, "zebra")
  expect to_grant_more(tab) == ["zebra awkward", "zebra narrowest"]
  expect counts(tab) == List<Text>.filled(2, "Wishes: 3 of 4")
    and not tab.is_visible(nothing_grants_more)
}

test "a row says which word has gone, and only the row that's chosen is marked" {
  tab = open_park()
  tab.click("Rider 7")
  ask_about(tab, "wish you were here")
  expect to_get_home(tab) == ["zig you were here", "zip you were here", "you were here"]
  expect tab.texts(css(".to-get-home .changes"))[2] == "“wish” removed"
  tab.click(css(".to-grant-more .repaired", text: "zig you were here"))
  expect tab.count(css("#repairs [aria-pressed=true]")) == 1
  expect tab.count(css(".to-grant-more [aria-pressed=true]")) == 1
}

test "the rows that get a single word home show what was added to it" {
  tab = open_park()
  ask_about(tab, "dog")
  expect to_get_home(tab) == ["so dog", "to dog", "up dog"]
  expect tab.texts(css(".to-get-home ins")) == ["so", "to", "up"]
  expect tab.texts(css(".to-get-home .changes")) == ["“so” added", "“to” added", "“up” added"]
  expect to_grant_more(tab) == ["ran dog", "shoe", "sip dog"]
  expect counts(tab)
    == List<Text>.filled(3, "Wishes: 0 of 1") + List<Text>.filled(3, "Wishes: 1 of 1")
}

test "a single word can be put back as it was typed, and its repair gets home" {
  tab = open_park()
  ask_about(tab, "Cat!")
  expect to_get_home(tab) == ["we cat", "ye cat", "yo cat"]
  choose_repair(tab, "we cat")
  expect tab.value("Your phrase") == "we cat"
  tab.click("Put mine back")
  expect tab.value("Your phrase") == "Cat!"
  choose_repair(tab, "we cat")
  ride_and_skip(tab)
  expect headline(tab) == ["The car made it home!"] and tally(tab) == "0 happy riders"
}

test "a repair for a friend's dare pleases them once it's ridden, and isn't saved" {
  tab = open_park("/?{zebra_dare}&ride=maze")
  ride_and_ask(tab)
  expect to_get_home(tab) == ["made", "make", "face"] and to_grant_more(tab) == ["yard", "zebra"]
  expect counts(tab)
    == List<Text>.filled(3, "Wishes: 1 of 4") + List<Text>.filled(2, "Wishes: 4 of 4")
  choose_repair(tab, "yard")
  expect rider_name(tab) == "A friend" and not tab.is_visible("Next rider")
  expect tab.address() == "/?{zebra_dare}"
  tab.click("Ride")
  expect not has_repair_lists(tab)
  tab.click("Skip to the end")
  expect tab.is_visible("Next rider") and stored_answers(tab) is none
}

test "the lists close for a ride, a listed word, a rebuilt answer or another rider" {
  set_time_limit(2m)
  tab = open_park()
  ride_to_the_end(tab, "wild horses")
  ask_about(tab, "maze")
  if each(false, true) { choose_repair(tab, "made") }
  match each("Ride", "Word list", "Rebuild “wild horses”", "Later riders") {
    "Word list" => {
      tab.click("Word list")
      expect has_repair_lists(tab)
      tab.click("Add a")
    }
    button => tab.click(button)
  }

  expect not has_repair_lists(tab)
}

test "closing the lists leaves the field alone" {
  tab = open_park()
  ask_about(tab, "Maze!")
  tab.click("Put mine back")
  tab.click("Close the repairs")
  expect not has_repair_lists(tab) and tab.value("Your phrase") == "Maze!" and tab.is_focused(ask)
  tab.click(ask)
  choose_repair(tab, "made")
  tab.click("Close the repairs")
  expect not has_repair_lists(tab) and tab.value("Your phrase") == "made" and tab.is_focused("Ride")
}

test "undo leaves a repair and the lists as they are, so the player's text can be put back" {
  set_time_limit(2m)
  tab = open_park()
  ask_about(tab, "Fish and chips!")
  choose_repair(tab, "wish and chips")
  if each(false, true) { tab.click("Your phrase") }
  tab.press("ctrl+z")
  expect tab.value("Your phrase") == "wish and chips" and marked(tab) == ["wish and chips"]
  tab.click("Put mine back")
  expect tab.value("Your phrase") == "Fish and chips!"
  expect tally(tab) == "0 happy riders"
}

test "the lists work by keyboard" {
  tab = open_park()
  ride_to_the_end(tab, "Fish, and CHIPS!")
  tab.press_in(ask, "enter")
  for key in ["tab", "tab", "tab", "enter"] { tab.press(key) }
  expect tab.value("Your phrase") == "wish and chips"
  for key in ["tab", "space"] { tab.press(key) }
  expect tab.value("Your phrase") == "wash and chips"
  for key in ["shift+tab", "shift+tab", "shift+tab", "enter"] { tab.press(key) }
  expect tab.value("Your phrase") == "Fish, and CHIPS!" and has_repair_lists(tab)
  tab.press("escape")
  expect not has_repair_lists(tab) and tab.is_focused("Ride")
}

test "a double click on the button doesn't choose the row that appears under it" {
  tab = open_park()
  tab.resize(1366, 768)
  ride_to_the_end(tab, "Fish, and CHIPS!")
  tab.double_click(ask)
  expect has_repair_lists(tab) and tab.value("Your phrase") == "Fish, and CHIPS!"
}

test "on a phone, the longest rows can be read in full and chosen" {
  tab = open_park()
  tab.resize(390, 800)
  (rider, typed, repaired) = each(
    ("Rider 1", "a ".repeat(32), "i{" a".repeat(31)}"),
    ("Rider 12", "young pirates sail far from home again", "young pirates sail far too home again"),
  )
  tab.click(rider)
  ask_about(tab, typed)
  row = css(".repaired", text: repaired)
  expect is_in_window(tab, row, 390, 800)
  expect not tab.overflows_horizontally(row) and not tab.overflows_horizontally(css("html"))
  choose_repair(tab, repaired)
  expect tab.value("Your phrase") == repaired
}

test "on a phone, asking brings the track into sight with the lists" {
  tab = open_park()
  tab.resize(390, 800)
  ask_about(tab, "Fish, and CHIPS!")
  for part in [".stage", "#repairs"] { expect is_in_window(tab, css(part), 390, 800) }
}

test "on a desktop, the track, the wishes and the lists are all in sight, and apart" {
  tab = open_park()
  (width, height) = each((1024, 768), (1280, 720), (1920, 1080))
  tab.resize(width, height)
  tab.click("Rider 10")
  ask_about(tab, "young pirates sail far from home zoo")
  expect tab.count(css("#repairs li")) == 6
  stage = tab.bounding_box(css(".stage"))
  lists = tab.bounding_box(css("#repairs"))
  wishes = tab.bounding_box(css(".wishes"))
  expect stage.y + stage.height <= lists.y and lists.x + lists.width <= wishes.x
  for part in [".stage", "#repairs", ".wishes"] {
    expect is_in_window(tab, css(part), width, height)
  }
}
