// What a tab knows of the queue when it loads.
import test_tabs { BrowserTab, css }
import ./visitor { open_park }

with test_tabs

// This dare was made from "zebra".
const dare = "/?dare=7a65627261"

fn name(tab: BrowserTab) -> Text { tab.texts(css(".rider h2"))[0] }
fn tally(tab: BrowserTab) -> Text { tab.texts(css(".tally"))[0] }

test "each tab keeps the rider who was chosen in it through a reload" {
  set_time_limit(120s)
  first = open_park()
  first.click("Rider 7")
  first.type("Your phrase", "weird robot dance")
  first.reload()
  expect name(first) == "Vix"
  first.click("Ride")
  first.click("Skip to the end")
  expect first.is_visible("Next rider") and tally(first) == "1 happy rider"

  second = open_park()
  expect name(second) == "Pip"
  second.click("Rider 2")
  for tab in [first, second] { tab.reload() }
  expect name(first) == "Vix" and name(second) == "Zed"
}

test "a dare puts the friend first, until another rider is chosen" {
  set_time_limit(120s)
  tab = open_park()
  tab.click("Rider 7")
  tab.visit(dare)
  expect name(tab) == "A friend"
  tab.reload()
  expect name(tab) == "A friend"
  tab.click("Rider 3")
  tab.reload()
  expect name(tab) == "Nan"
  tab.visit(dare)
  expect name(tab) == "A friend"
}
