import test_tabs { css, wait }
import ./visitor {
  headline, hint, open_park, phrase_note, remark, ride_to_the_end, rider_name, tally, wishes,
}

with test_tabs

test "each wish is judged, and a rider wants them all" {
  tab = open_park()
  tab.click("Rider 3")
  expect wishes(tab) == ["Exactly 3 big drops", "A gentle finish, under 40 km/h"]

  ride_to_the_end(tab, "wild goose chase")
  expect tab.texts(css(".met .measure")) == ["3 big drops"]
  expect tab.texts(css(".missed .measure")) == ["87 km/h"]
  expect tally(tab) == "0 happy riders" and not tab.is_visible("Next rider")

  ride_to_the_end(tab, "wild goose chases")
  expect tab.texts(css(".met .measure")) == ["3 big drops", "16 km/h"]
  expect tally(tab) == "1 happy rider" and tab.is_visible("Next rider")
}

test "the right drops don't count if the car stalls" {
  tab = open_park()
  ride_to_the_end(tab, "maze")
  expect phrase_note(tab) == "4 of 32 letters · 2 big drops"
  expect tally(tab) == "0 happy riders" and tab.count(css(".met")) == 0
  expect remark(tab).contains("home")
}

test "a rider is pleased as the car gets home, and only counts once" {
  tab = open_park()
  tab.type("Your phrase", "zebra")
  tab.click("Ride")
  wait(5s)
  expect tally(tab) == "0 happy riders"
  wait(5s)
  expect tally(tab) == "1 happy rider"
  ride_to_the_end(tab, "wild horses")
  expect tally(tab) == "1 happy rider"
}

test "calling another rider ends the ride, and pleases neither" {
  tab = open_park()
  tab.type("Your phrase", "zebra")
  tab.click("Ride")
  wait(5s)
  tab.click("Rider 1")
  expect tab.is_visible("Skip to the end")

  // This phrase would please the second rider too.
  tab.click("Rider 2")
  wait(6s)
  expect tally(tab) == "0 happy riders" and headline(tab) == []
}

test "hints give a word at a time, and spell a phrase that pleases the rider" {
  tab = open_park()
  tab.click("Hint")
  expect hint(tab) == "wild ······"
  tab.click("Later riders")
  expect hint(tab) == ""
  for _ in 0..4 { tab.click("Hint") }
  expect tab.is_disabled("Hint")
  ride_to_the_end(tab, hint(tab))
  expect tab.is_visible("Rider 13, pleased")
  tab.click("Earlier riders")
  expect rider_name(tab) == "Pip" and tab.is_disabled("Earlier riders")
}

test "choosing the rider whose turn it is keeps their hints" {
  tab = open_park()
  tab.click("Hint")
  tab.click("Rider 1")
  expect hint(tab) == "wild ······"
}

test "a rider's remark says whether they got what they asked for" {
  tab = open_park()
  for (phrase, said) in [
    ("wild", "“That was fun, but it's not quite what I asked for.”"),
    ("zebra", "“Perfect. My knees are still wobbling.”"),
    ("wild horses", "“Just what I asked for. I'm telling everyone.”"),
  ] {
    ride_to_the_end(tab, phrase)
    expect remark(tab) == said
  }
}

test "every wish is measured, even a hilltop crawl on a ride that has no hilltop" {
  tab = open_park()
  tab.click("Rider 10")
  ride_to_the_end(tab, "wall")
  expect tab.texts(css(".measure")) == ["1 big drop", "no hilltop", "yes", "72 km/h"]
  expect tab.texts(css(".met .measure")) == ["yes"]
}
