import test_tabs { BrowserTab, becomes_true, css }
import ./visitor {
  headline, open_park, ride_to_the_end, rider_name, stored_answers, tally, wishes, zebra_dare,
}

with test_tabs

// Presses a button, and returns the address that it copied, without its site.
fn copied_by(tab: BrowserTab, button: Str) -> Text {
  tab.click(button)
  expect becomes_true(2s, () => tab.copied() is not none)
  link = tab.copied() else panic("nothing was copied")
  "/?{link.cut('?').1 else panic("the link has no query")}"
}

test "a link opens the same ride" {
  tab = open_park()
  ride_to_the_end(tab, "The lazy dog!")
  expect not tab.is_visible("Dare a friend")
  tab.visit(copied_by(tab, "Copy link"))
  expect tab.value("Your phrase") == "the lazy dog"
}

test "a dare asks for what its ride did, and doesn't count as one of the queue" {
  set_time_limit(120s)
  tab = open_park()
  ride_to_the_end(tab, "wild goose chases")
  address = copied_by(tab, "Dare a friend")
  expect not address.contains("goose")

  tab.visit(address)
  expect rider_name(tab) == "A friend"
  expect wishes(tab) == [
    "Exactly 3 big drops",
    "A gentle finish, under 40 km/h",
    "A hilltop crawl, under 25 km/h",
    "At least 15 letters",
  ]
  ride_to_the_end(tab, "wild goose chases")
  expect tally(tab) == "0 happy riders"
  tab.click("Next rider")
  expect rider_name(tab) == "Pip" and headline(tab) == []
}

test "a ride for a friend isn't saved, even if it would please the rider who's waiting" {
  tab = open_park("/?{zebra_dare}")
  ride_to_the_end(tab, "zebra")
  expect tab.is_visible("Next rider") and stored_answers(tab) is none
}

test "a dare that nobody could meet is turned away" {
  // This is "maze", which stalls.
  tab = open_park("/?dare=6d617a65")
  expect rider_name(tab) == "Pip"
  expect tab.has_text(css(".toast"), "That dare's link is damaged")
}

test "a link with an enormous phrase is cut short" {
  tab = open_park("/?ride={"zebra-".repeat(500)}")
  expect tab.value("Your phrase").size <= 80 and tab.is_disabled("Ride")
}

test "a link's phrase goes ahead of the one that the tab had, and can be typed on" {
  tab = open_park()
  tab.type("Your phrase", "zebra")
  tab.visit("/?ride=the-moo")
  for key in ["end", "n"] { tab.press_in("Your phrase", key) }
  tab.press("s")
  expect tab.value("Your phrase") == "the moons" and tab.address() == "/"
}

test "a dare is still there after some typing and a reload" {
  tab = open_park("/?{zebra_dare}")
  tab.type("Your phrase", "we")
  tab.reload()
  expect rider_name(tab) == "A friend"
}
