import test_tabs { css, wait }
import ./visitor {
  headline, hint, open_park, phrase_note, remark, ride_and_skip, ride_to_the_end, rider_name,
  store_answers, stored_answers, tally, wishes,
}

with test_tabs

test "each wish is judged, and a rider wants them all" {
  tab = open_park()
  tab.click("Rider 3")
  expect wishes(tab) == ["Exactly 3 big drops", "A gentle finish, under 40 km/h"]

  ride_to_the_end(tab, "wild goose chase")
  expect tab.texts(css(".met .measure")) == ["3 big drops"]
  expect tab.texts(css(".missed .measure")) == ["87 km/h"]
  expect tally(tab) == "0 happy riders" and not tab.is_visible("Next rider")

  ride_to_the_end(tab, "wild goose chases")
  expect tab.texts(css(".met .measure")) == ["3 big drops", "16 km/h"]
  expect tally(tab) == "1 happy rider" and tab.is_visible("Next rider")
}

test "the right drops don't count if the car stalls" {
  tab = open_park()
  ride_to_the_end(tab, "maze")
  expect phrase_note(tab) == "4 of 32 letters · 2 big drops"
  expect tally(tab) == "0 happy riders" and tab.count(css(".met")) == 0
  expect remark(tab).contains("home")
}

test "a rider is pleased as the car gets home, and only counts once" {
  tab = open_park()
  tab.type("Your phrase", "zebra")
  tab.click("Ride")
  wait(5s)
  expect tally(tab) == "0 happy riders"
  wait(5s)
  expect tally(tab) == "1 happy rider"
  ride_to_the_end(tab, "wild horses")
  expect tally(tab) == "1 happy rider"
}

test "calling another rider ends the ride, and pleases neither" {
  tab = open_park()
  tab.type("Your phrase", "zebra")
  tab.click("Ride")
  wait(5s)
  tab.click("Rider 1")
  expect tab.is_visible("Skip to the end")

  // This phrase would please the second rider too.
  tab.click("Rider 2")
  wait(6s)
  expect tally(tab) == "0 happy riders" and headline(tab) == []
}

test "the queue moves past those who are pleased, and is kept after a reload" {
  tab = open_park()
  tab.click("Rider 2")
  ride_to_the_end(tab, "Zebra!")
  tab.click("Rider 1")
  ride_to_the_end(tab, "wild horses")
  tab.click("Next rider")
  expect rider_name(tab) == "Nan" and tab.is_focused("Your phrase")

  tab.reload()
  expect rider_name(tab) == "Nan" and tally(tab) == "2 happy riders"
  tab.click("Rider 2, pleased")
  tab.click("Rebuild “zebra”")
  expect tab.value("Your phrase") == "zebra"
}

test "two tabs each please a rider at the same time, and both are kept" {
  set_time_limit(120s)
  (first, second) = (open_park(), open_park())
  second.click("Rider 2")
  for tab in [first, second] {
    tab.type("Your phrase", "zebra")
    tab.click("Ride")
  }

  wait(10s)
  expect tally(first) == "2 happy riders" and tally(second) == "2 happy riders"
}

test "hints give a word at a time, and spell a phrase that pleases the rider" {
  tab = open_park()
  tab.click("Hint")
  expect hint(tab) == "wild ······"
  tab.click("Later riders")
  expect hint(tab) == ""
  for _ in 0..4 { tab.click("Hint") }
  expect tab.is_disabled("Hint")
  ride_to_the_end(tab, hint(tab))
  expect tab.is_visible("Rider 13, pleased")
  tab.click("Earlier riders")
  expect rider_name(tab) == "Pip" and tab.is_disabled("Earlier riders")
}

test "answers that were saved on an earlier visit are read, and still please their riders" {
  tab = open_park()
  store_answers(tab, `{"answers":[[0,"zebra"],[12,"your monks glide high"]]}`)
  tab.reload()
  expect rider_name(tab) == "Zed" and tally(tab) == "2 happy riders"
  tab.click("Later riders")
  tab.click("Rebuild “your monks glide high”")
  ride_and_skip(tab)
  expect tab.is_visible("Next rider") and tally(tab) == "2 happy riders"
}

test "only a ride that pleases the rider is saved, and only for them" {
  tab = open_park()
  tab.click("Rider 2")

  // The first of these would please the first rider.
  for text in ["wild horses", "maze"] { ride_to_the_end(tab, text) }
  expect stored_answers(tab) is none
  for text in ["Zebra!", "wild horses", "maze"] { ride_to_the_end(tab, text) }
  expect stored_answers(tab) == `{"answers":[[1,"zebra"]]}`
}

test "progress that can't be read starts afresh" {
  tab = open_park()
  store_answers(tab, "[nonsense")
  tab.reload()
  expect rider_name(tab) == "Pip" and tally(tab) == "0 happy riders"
}

test "the queue moves on even if progress can't be saved" {
  tab = open_park()
  tab.set_storage_full(true)
  ride_to_the_end(tab, "zebra")
  tab.click("Next rider")
  expect rider_name(tab) == "Zed"
}
