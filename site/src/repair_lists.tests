import test_tabs { BrowserTab, css, wait }
import ./visitor { headline, open_park, ride_to_the_end }

with test_tabs

const ask = "Ask the mechanic"
const nothing_grants_more = "No single change grants more wishes."

fn ask_about(tab: BrowserTab, phrase: Str) {
  ride_to_the_end(tab, phrase)
  tab.click(ask)
}

fn is_open(tab: BrowserTab) -> Bool { tab.count(css("#repairs")) > 0 }

fn to_get_home(tab: BrowserTab) -> List<Text> { tab.texts(css(".to-get-home .repaired")) }
fn to_grant_more(tab: BrowserTab) -> List<Text> { tab.texts(css(".to-grant-more .repaired")) }
fn counts(tab: BrowserTab) -> List<Text> { tab.texts(css(".granted")) }
fn marked(tab: BrowserTab) -> List<Text> { tab.texts(css("[aria-pressed=true] .repaired")) }
fn choose(tab: BrowserTab, phrase: Str) { tab.click(css(".repaired", text: phrase)) }

fn track(tab: BrowserTab) -> Text? { tab.attribute(css(".stage canvas"), "aria-label") }

test "the mechanic can be asked once the result is shown, and says nothing before that" {
  tab = open_park()
  tab.type("Your phrase", "Fish, and CHIPS!")
  expect not tab.is_visible(ask)
  tab.click("Ride")
  wait(1s)
  expect not tab.is_visible(ask)
  tab.click("Skip to the end")
  expect not is_open(tab)

  tab.click(ask)
  expect tab.texts(css("#repairs h3")).map(title => title.lower_ascii())
    == ["to get home", "to grant more wishes"]
  expect to_get_home(tab) == ["wish and chips", "wash and chips", "we fish and chips"]
  expect to_grant_more(tab) == ["via and chips", "weigh and chips", "which and chips"]
  expect counts(tab)
    == List<Text>.filled(3, "Wishes: 0 of 1") + List<Text>.filled(3, "Wishes: 1 of 1")
  expect tab.texts(css("#repairs ins")) == ["wish", "wash", "we", "via", "weigh", "which"]
  expect tab.texts(css(".to-get-home .changes"))
    == ["“wish” for “fish”", "“wash” for “fish”", "“we” added"]
  expect marked(tab) == [] and headline(tab) == ["The car never got going."]
}

test "choosing a row builds it without riding it, and the player's own text can be put back" {
  tab = open_park()
  ask_about(tab, "Fish, and CHIPS!")
  lists = tab.texts(css("#repairs li"))
  choose(tab, "wish and chips")
  expect tab.value("Your phrase") == "wish and chips" and marked(tab) == ["wish and chips"]
  expect track(tab) == "A coaster through the letters W I S H A N D C H I P S"
  choose(tab, "via and chips")
  expect tab.value("Your phrase") == "via and chips" and marked(tab) == ["via and chips"]
  expect track(tab) == "A coaster through the letters V I A A N D C H I P S"

  wait(15s)
  expect headline(tab) == [] and not tab.is_visible("Skip to the end")
  expect tab.texts(css("#repairs li")) == lists and tab.texts(css(".tally")) == ["0 happy riders"]
  expect tab.stored(:local, "alphabet-coaster") is none

  tab.click("Put mine back")
  expect tab.value("Your phrase") == "Fish, and CHIPS!" and marked(tab) == []
  expect track(tab) == "A coaster through the letters F I S H A N D C H I P S"
  expect tab.texts(css("#repairs li")) == lists

  choose(tab, "via and chips")
  tab.reload()
  expect tab.value("Your phrase") == "via and chips" and not is_open(tab)
  expect tab.texts(css(".tally")) == ["0 happy riders"]
  tab.click("Ride")
  tab.click("Skip to the end")
  expect tab.texts(css(".tally")) == ["1 happy rider"] and not tab.is_visible(ask)
}

test "a ride that got home has one list, which is for the rider whose turn it is" {
  tab = open_park()
  ask_about(tab, "wild goose chase")
  expect tab.count(css(".to-get-home")) == 0
  expect to_grant_more(tab) == ["wild goose cafe", "wild goose cage", "wild goose cake"]
  tab.press_in("Your phrase", "s")
  expect not is_open(tab)

  ask_about(tab, "wild goose chase")
  tab.click("Rider 1")
  expect is_open(tab)
  tab.click("Rider 3")
  expect not is_open(tab)
  ask_about(tab, "wild goose chase")
  expect to_grant_more(tab) == ["wild goose chases", "wild goose cases", "wild goose chase as"]
  expect counts(tab) == List<Text>.filled(3, "Wishes: 2 of 2")
}

test "a list may be short, or have no rows" {
  tab = open_park()
  ask_about(tab, "young dragons breathe fire again")
  expect tab.count(css("#repairs li")) == 0 and tab.is_visible(nothing_grants_more)
  ask_about(tab, "you ".repeat(10))
  expect to_get_home(tab) == ["you{" bob".repeat(9)}"] and tab.is_visible(nothing_grants_more)
  expect tab.texts(css(".changes")) == ["“bob” for “you” (9 times)"]
  tab.click("Rider 10")
  ask_about(tab, "zebra")
  expect to_grant_more(tab) == ["zebra awkward", "zebra narrowest"]
  expect counts(tab) == List<Text>.filled(2, "Wishes: 3 of 4")
    and not tab.is_visible(nothing_grants_more)
}

test "a row says which word has gone, and only the row that's chosen is marked" {
  tab = open_park()
  tab.click("Rider 7")
  ask_about(tab, "wish you were here")
  expect to_get_home(tab) == ["zig you were here", "zip you were here", "you were here"]
  expect tab.texts(css(".to-get-home .changes"))[2] == "“wish” removed"
  tab.click(css(".to-grant-more .repaired", text: "zig you were here"))
  expect tab.count(css("#repairs [aria-pressed=true]")) == 1
  expect tab.count(css(".to-grant-more [aria-pressed=true]")) == 1
}

test "a repair for a friend's dare pleases them once it's ridden, and isn't saved" {
  // This is "zebra".
  tab = open_park("/?dare=7a65627261&ride=maze")
  tab.click("Ride")
  tab.click("Skip to the end")
  tab.click(ask)
  expect to_get_home(tab) == ["made", "make", "face"] and to_grant_more(tab) == ["yard", "zebra"]
  expect counts(tab)
    == List<Text>.filled(3, "Wishes: 1 of 4") + List<Text>.filled(2, "Wishes: 4 of 4")
  choose(tab, "yard")
  expect tab.texts(css(".rider h2")) == ["A friend"] and not tab.is_visible("Next rider")
  expect tab.address() == "/?dare=7a65627261"
  tab.click("Ride")
  expect not is_open(tab)
  tab.click("Skip to the end")
  expect tab.is_visible("Next rider") and tab.stored(:local, "alphabet-coaster") is none
}
