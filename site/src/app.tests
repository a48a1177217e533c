import test_tabs { css, wait }
import ./visitor {
  ask_about, headline, open_park, phrase_note, remark, ride_and_skip, ride_to_the_end, rider_name,
  track_name, wishes,
}

with test_tabs

test "the first ride in README.md goes as it says" {
  tab = open_park()
  expect rider_name(tab) == "Pip" and wishes(tab) == ["Exactly 2 big drops"]
  ask_about(tab, "wild zebra")
  expect headline(tab) == ["The car stalled before the Z in “zebra”."]
  tab.click(css(".to-grant-more .repaired", text: "wild bear"))
  ride_and_skip(tab)
  expect remark(tab) == "“Perfect. My knees are still wobbling.”"
  tab.click("Next rider")
  expect rider_name(tab) == "Zed"
}

test "the first phrase is hauled up, pauses, and gets home" {
  tab = open_park()
  expect phrase_note(tab) == "14 of 32 letters · 3 big drops"
  tab.click("Ride")
  wait(1s)
  expect tab.texts(css(".speed")) == ["Up we go…"]
  wait(2300ms)
  expect tab.texts(css(".speed")) == ["Hold on…"]
  wait(3s)
  expect tab.has_text(css(".speed"), "km/h") and headline(tab) == []
  wait(10s)
  expect headline(tab) == ["The car made it home!"] and not tab.is_visible("Skip to the end")

  // At the A it has 22 - 11 / 4 levels to spare, and at the last E it has 18 - 13 / 4.
  expect tab.texts(css(".figures dd")) == ["3", "16 levels", "99 km/h", "87 km/h"]
}

test "a car that stalls is seen to roll back, and the page says why" {
  tab = open_park()
  tab.type("Your phrase", "the lazy dog")
  tab.press("enter")
  wait(9s)
  expect tab.texts(css(".speed")) == ["Rolling back!"]
  expect headline(tab) == ["The car stalled before the Z in “lazy”."]
  expect tab.has_text(css(".report"), "nothing higher than R.")
}

test "a phrase that starts uphill, or runs out of energy, gets its own advice" {
  tab = open_park()
  ride_to_the_end(tab, "mud")
  expect headline(tab) == ["The car never got going."]
  expect tab.has_text(css(".report"), "The second letter has to be lower")
  ride_to_the_end(tab, "cab a a a a a a")
  expect tab.has_text(css(".report"), "Friction had taken all its energy.")
}

test "if no start is high enough, the advice is a shorter phrase, and no phrase is no track" {
  tab = open_park()
  ride_to_the_end(tab, "cab a a a a a zoo")
  expect headline(tab) == ["The car stalled before the Z in “zoo”."]
  expect tab.is_visible("Friction had taken all its energy. Try a shorter phrase.")
  tab.type("Your phrase", "")
  expect track_name(tab) == "An empty fairground"
}

test "typing ends a ride, and clears its report" {
  tab = open_park()
  tab.click("Ride")
  wait(5s)
  tab.type("Your phrase", "we")
  wait(12s)
  expect headline(tab) == [] and not tab.is_visible("Skip to the end")
  ride_to_the_end(tab, "we")
  expect headline(tab) == ["The car made it home!"] and tab.is_focused("Ride")
  tab.type("Your phrase", "wet")
  expect headline(tab) == []
}

test "pressing Ride again starts over from the station" {
  tab = open_park()
  tab.click("Ride")
  wait(6s)
  tab.double_click("Ride")
  wait(2s)
  expect tab.texts(css(".speed")) == ["Up we go…"]
}

test "the help opens and closes" {
  tab = open_park()
  tab.click("How it works")
  expect tab.has_text(css("dialog"), "falls 10 levels or more")
  expect tab.has_text(css("dialog"), "ask the mechanic for the nearest repairs")
  expect tab.has_text(css("dialog"), "To get a single word home, the mechanic keeps it")
  tab.click("Got it")
  expect tab.count(css("dialog")) == 0
}

test "the help opens at its top, even on a phone that it overflows" {
  tab = open_park()
  tab.resize(390, 600)
  tab.click("How it works")
  expect tab.bounding_box(css("dialog h2")).y > 0.0
}

test "the page fits a phone, even with the longest phrase" {
  tab = open_park()
  tab.resize(340, 700)
  tab.click("Rider 12")
  ride_to_the_end(tab, "young dragons breathe fire again")
  expect not tab.overflows_horizontally(css("html"))
  tab.type("Your phrase", "w".repeat(80))
  expect not tab.overflows_horizontally(css("html"))
}

test "nothing that's pressed at random breaks the page" {
  set_time_limit(4m)
  open_park().run_random_steps(60)
}
