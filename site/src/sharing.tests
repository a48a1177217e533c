import test_tabs { BrowserTab, becomes_true }
import ./visitor { headline, open_park, ride_to_the_end, rider_name, tally, wishes }

with test_tabs

// Presses a button, and returns the address that it copied, without its site.
fn copied_by(tab: BrowserTab, button: Str) -> Text {
  tab.click(button)
  expect becomes_true(2s, () => tab.copied() is not none)
  link = tab.copied() else panic("nothing was copied")
  "/?{link.cut('?').1 else panic("the link has no query")}"
}

test "a link opens the same ride" {
  tab = open_park()
  ride_to_the_end(tab, "The lazy dog!")
  expect not tab.is_visible("Dare a friend")
  tab.visit(copied_by(tab, "Copy link"))
  expect tab.value("Your phrase") == "the lazy dog"
}

test "each button copies its link, and says so" {
  tab = open_park()
  ride_to_the_end(tab, "Wild horses!")
  (button, link, notice) = each(
    ("Copy link", "/?ride=wild-horses", "Copied a link to this ride."),
    (
      "Dare a friend",
      "/?dare=77696c6420686f72736573",
      "Copied a link that dares a friend to match this ride.",
    ),
  )
  expect copied_by(tab, button) == link and tab.is_visible(notice)
}

test "a dare asks for what its ride did, and doesn't count as one of the queue" {
  set_time_limit(120s)
  tab = open_park()
  ride_to_the_end(tab, "wild goose chases")
  address = copied_by(tab, "Dare a friend")
  expect not address.contains("goose")

  tab.visit(address)
  expect rider_name(tab) == "A friend"
  expect wishes(tab) == [
    "Exactly 3 big drops",
    "A gentle finish, under 40 km/h",
    "A hilltop crawl, under 25 km/h",
    "At least 15 letters",
  ]
  ride_to_the_end(tab, "wild goose chases")
  expect tally(tab) == "0 happy riders"
  tab.click("Next rider")
  expect rider_name(tab) == "Pip" and headline(tab) == []
}
