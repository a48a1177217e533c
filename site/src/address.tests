// What a link brings to the page, and how long that stays in the address.
import test_tabs { css }
import ./visitor { open_park, rider_name, zebra_dare }

with test_tabs

test "a link's phrase goes ahead of the one that the tab had, and can be typed on" {
  tab = open_park()
  tab.type("Your phrase", "zebra")
  tab.visit("/?ride=the-moo")
  for key in ["end", "n"] { tab.press_in("Your phrase", key) }
  tab.press("s")
  expect tab.value("Your phrase") == "the moons" and tab.address() == "/"
}

test "a link's phrase is put in lower case, with spaces between its words" {
  expect open_park("/?ride=Wild,GOOSE--chase!").value("Your phrase") == "wild goose chase"
}

test "a link with an enormous phrase is cut short" {
  tab = open_park("/?ride={"zebra-".repeat(500)}")
  expect tab.value("Your phrase").size <= 80 and tab.is_disabled("Ride")
}

test "a dare puts the friend first, until another rider is chosen" {
  set_time_limit(120s)
  tab = open_park()
  tab.click("Rider 7")
  tab.visit("/?{zebra_dare}")
  expect rider_name(tab) == "A friend"
  tab.reload()
  expect rider_name(tab) == "A friend"
  tab.click("Rider 3")
  tab.reload()
  expect rider_name(tab) == "Nan"
  tab.visit("/?{zebra_dare}")
  expect rider_name(tab) == "A friend"
}

test "a dare is still there after some typing and a reload" {
  tab = open_park("/?{zebra_dare}")
  tab.type("Your phrase", "we")
  tab.reload()
  expect rider_name(tab) == "A friend"
}

test "a link with both a dare and a phrase keeps its friend through typing and a reload" {
  tab = open_park("/?{zebra_dare}&ride=the-moon")
  tab.type("Your phrase", "we")
  tab.reload()
  expect rider_name(tab) == "A friend" and tab.value("Your phrase") == "we"
}

test "choosing a rider takes the dare out of the address, and typing takes the phrase out" {
  tab = open_park("/?{zebra_dare}&ride=the-moon")
  tab.click("Rider 3")
  expect tab.address() == "/?ride=the-moon" and tab.value("Your phrase") == "the moon"
  tab.type("Your phrase", "we")
  expect tab.address() == "/"
}

test "the part of a link that stays in the address is still encoded" {
  tab = open_park("/?{zebra_dare}&ride=we%26dare%3D7")
  tab.click("Rider 3")
  expect tab.address() == "/?ride=we%26dare%3D7"
}

test "a dare that nobody could meet is turned away" {
  // This is "maze", which stalls.
  tab = open_park("/?dare=6d617a65")
  expect rider_name(tab) == "Pip"
  expect tab.has_text(css(".toast"), "That dare's link is damaged")
}
