// Whose turn comes next, and how answers are saved and read back.
import json
import test_tabs { css, wait }
import ./visitor {
  open_park, ride_and_skip, ride_to_the_end, rider_name, store_answers, stored_answers, tally,
  zebra_dare,
}

with test_tabs

test "the queue moves past those who are pleased, and is kept after a reload" {
  tab = open_park()
  tab.click("Rider 2")
  ride_to_the_end(tab, "Zebra!")
  tab.click("Rider 1")
  ride_to_the_end(tab, "wild horses")
  tab.click("Next rider")
  expect rider_name(tab) == "Nan" and tab.is_focused("Your phrase")

  tab.reload()
  expect rider_name(tab) == "Nan" and tally(tab) == "2 happy riders"
  tab.click("Rider 2, pleased")
  tab.click("Rebuild “zebra”")
  expect tab.value("Your phrase") == "zebra"
}

test "the queue moves on even if progress can't be saved" {
  tab = open_park()
  tab.set_storage_full(true)
  ride_to_the_end(tab, "zebra")
  tab.click("Next rider")
  expect rider_name(tab) == "Zed"
}

test "after a dare, the queue goes on from the rider who was chosen before it" {
  tab = open_park()
  tab.click("Rider 7")
  tab.visit("/?{zebra_dare}")
  ride_to_the_end(tab, "zebra")
  tab.click("Next rider")
  expect rider_name(tab) == "Vix" and tab.address() == "/" and tab.is_focused("Your phrase")
}

test "only a ride that pleases the rider is saved, and only for them" {
  tab = open_park()
  tab.click("Rider 2")

  // The first of these would please the first rider.
  for text in ["wild horses", "maze"] { ride_to_the_end(tab, text) }
  expect stored_answers(tab) is none
  for text in ["Zebra!", "wild horses", "maze"] { ride_to_the_end(tab, text) }
  expect stored_answers(tab) == `{"answers":[[1,"zebra"]]}`
}

test "a ride for a friend isn't saved, even if it would please the rider who's waiting" {
  tab = open_park("/?{zebra_dare}")
  ride_to_the_end(tab, "zebra")
  expect tab.is_visible("Next rider") and stored_answers(tab) is none
}

test "two tabs each please a rider at the same time, and both are kept" {
  set_time_limit(120s)
  (first, second) = (open_park(), open_park())
  second.click("Rider 2")
  for tab in [first, second] {
    tab.type("Your phrase", "zebra")
    tab.click("Ride")
  }

  wait(10s)
  expect tally(first) == "2 happy riders" and tally(second) == "2 happy riders"
}

test "answers that were saved on an earlier visit are read, and still please their riders" {
  tab = open_park()
  store_answers(tab, `{"answers":[[0,"zebra"],[12,"your monks glide high"]]}`)
  tab.reload()
  expect rider_name(tab) == "Zed" and tally(tab) == "2 happy riders"
  tab.click("Later riders")
  tab.click("Rebuild “your monks glide high”")
  ride_and_skip(tab)
  expect tab.is_visible("Next rider") and tally(tab) == "2 happy riders"
}

const unread_notice = "Your saved answers couldn't be read, so the queue starts again."

test "the page says when saved answers can't be read, starts afresh, and sets them aside" {
  set_time_limit(120s)
  damaged = each(`{"answers":[[0,"zebra"],[1,7],[2,"wild goose chases"]]}`, "[nonsense")
  tab = open_park()
  expect not tab.is_visible(unread_notice)
  store_answers(tab, damaged)
  for _ in 0..2 {
    tab.reload()
    expect tally(tab) == "0 happy riders"
      and rider_name(tab) == "Pip"
      and tab.is_visible(unread_notice)
  }

  ride_to_the_end(tab, "zebra")
  tab.reload()
  expect tally(tab) == "1 happy rider" and not tab.is_visible(unread_notice)
  expect tab.stored(:local, "alphabet-coaster.unread") == damaged
}

test "whichever part of the saved answers is damaged, they're all there or the page says why not" {
  set_time_limit(4m)
  parts: List<Text> = ["\{", `"answers"`, ":", `[[0,"zebra"],`, "[", "1", ",", `"zebra"`, "]]", "}"]
  damage = each("", "null", `"zoo"`, "0")
  tab = open_park()
  for index in 0..parts.size {
    text = parts[..index].join("") + damage + parts[index + 1..].join("")
    store_answers(tab, text)
    tab.reload()
    expect tally(tab)
      == if tab.is_visible(unread_notice) { "0 happy riders" } else { "2 happy riders" }
  }
}

test "the notice is given whoever's turn it is, and waits to be read" {
  set_time_limit(120s)
  (link, whose) = each(("/", "Vix"), ("/?{zebra_dare}", "A friend"))
  tab = open_park()
  tab.click("Rider 7")
  store_answers(tab, each("", `{"answers":null}`))
  tab.visit(link)
  wait(12s)
  expect rider_name(tab) == whose and tab.is_visible(unread_notice)
}

test "an enormous saved answer is believed, but cut short as a link's phrase is" {
  tab = open_park()
  store_answers(tab, "\{\"answers\":[[0,\"{"zebra ".repeat(200_000)}\"]]}")
  tab.click("Rider 1, pleased")
  tab.click(css(".offers button"))
  tab.reload()
  expect tally(tab) == "1 happy rider" and tab.value("Your phrase") == "{"zebra ".repeat(13)}ze"
}

test "no saved answer that can be read breaks the page" {
  set_time_limit(4m)
  tab = open_park()
  for text in [
    "",
    "a",
    "maze",
    "<b>\n\u{0}\u{202e}",
    "é".repeat(100),
    "aé".repeat(100),
    "🎢".repeat(100),
    "z".repeat(500),
  ] {
    answers =
      [Int.min_value(), -1, 0, Size.largest(), Int.max_value()].map(number => (number, text))
    store_answers(tab, "\{\"answers\":{json.encode(answers)}}")
    tab.reload()
    tab.click("Rider 1, pleased")
    tab.click(css(".offers button"))
    expect tab.value("Your phrase").size <= 80 and not tab.is_visible(unread_notice)
    ride_to_the_end(tab, "zebra")
    expect tab.is_visible("Next rider")
  }
}
