// What a tab knows of the queue when it loads.
import json
import test_tabs { css, wait }
import ./visitor { hint, open_park, ride_to_the_end, rider_name, store_answers, tally, zebra_dare }

with test_tabs

test "a dare puts the friend first, until another rider is chosen" {
  set_time_limit(120s)
  tab = open_park()
  tab.click("Rider 7")
  tab.visit("/?{zebra_dare}")
  expect rider_name(tab) == "A friend"
  tab.reload()
  expect rider_name(tab) == "A friend"
  tab.click("Rider 3")
  tab.reload()
  expect rider_name(tab) == "Nan"
  tab.visit("/?{zebra_dare}")
  expect rider_name(tab) == "A friend"
}

test "a link with both a dare and a phrase keeps its friend through typing and a reload" {
  tab = open_park("/?{zebra_dare}&ride=the-moon")
  tab.type("Your phrase", "we")
  tab.reload()
  expect rider_name(tab) == "A friend" and tab.value("Your phrase") == "we"
}

test "choosing the rider whose turn it is keeps their hints" {
  tab = open_park()
  tab.click("Hint")
  tab.click("Rider 1")
  expect hint(tab) == "wild ······"
}

test "after a dare, the queue goes on from the rider who was chosen before it" {
  tab = open_park()
  tab.click("Rider 7")
  tab.visit("/?{zebra_dare}")
  ride_to_the_end(tab, "zebra")
  tab.click("Next rider")
  expect rider_name(tab) == "Vix" and tab.address() == "/" and tab.is_focused("Your phrase")
}

const unread_notice = "Your saved answers couldn't be read, so the queue starts again."

test "the page says when saved answers can't be read, starts afresh, and sets them aside" {
  set_time_limit(120s)
  damaged = each(`{"answers":[[0,"zebra"],[1,7],[2,"wild goose chases"]]}`, "[nonsense")
  tab = open_park()
  expect not tab.is_visible(unread_notice)
  store_answers(tab, damaged)
  for _ in 0..2 {
    tab.reload()
    expect tally(tab) == "0 happy riders"
      and rider_name(tab) == "Pip"
      and tab.is_visible(unread_notice)
  }

  ride_to_the_end(tab, "zebra")
  tab.reload()
  expect tally(tab) == "1 happy rider" and not tab.is_visible(unread_notice)
  expect tab.stored(:local, "alphabet-coaster.unread") == damaged
}

test "whichever part of the saved answers is damaged, they're all there or the page says why not" {
  set_time_limit(4m)
  parts: List<Text> = ["\{", `"answers"`, ":", `[[0,"zebra"],`, "[", "1", ",", `"zebra"`, "]]", "}"]
  damage = each("", "null", `"zoo"`, "0")
  tab = open_park()
  for index in 0..parts.size {
    text = parts[..index].join("") + damage + parts[index + 1..].join("")
    store_answers(tab, text)
    tab.reload()
    expect tally(tab)
      == if tab.is_visible(unread_notice) { "0 happy riders" } else { "2 happy riders" }
  }
}

test "the notice is given whoever's turn it is, and waits to be read" {
  set_time_limit(120s)
  (link, whose) = each(("/", "Vix"), ("/?{zebra_dare}", "A friend"))
  tab = open_park()
  tab.click("Rider 7")
  store_answers(tab, each("", `{"answers":null}`))
  tab.visit(link)
  wait(12s)
  expect rider_name(tab) == whose and tab.is_visible(unread_notice)
}

test "an enormous saved answer is believed, but cut short as a link's phrase is" {
  tab = open_park()
  store_answers(tab, "\{\"answers\":[[0,\"{"zebra ".repeat(200_000)}\"]]}")
  tab.click("Rider 1, pleased")
  tab.click(css(".offers button"))
  tab.reload()
  expect tally(tab) == "1 happy rider" and tab.value("Your phrase") == "{"zebra ".repeat(13)}ze"
}

test "no saved answer that can be read breaks the page" {
  set_time_limit(4m)
  tab = open_park()
  for text in [
    "",
    "a",
    "maze",
    "<b>\n\u{0}\u{202e}",
    "é".repeat(100),
    "aé".repeat(100),
    "🎢".repeat(100),
    "z".repeat(500),
  ] {
    answers =
      [Int.min_value(), -1, 0, Size.largest(), Int.max_value()].map(number => (number, text))
    store_answers(tab, "\{\"answers\":{json.encode(answers)}}")
    tab.reload()
    tab.click("Rider 1, pleased")
    tab.click(css(".offers button"))
    expect tab.value("Your phrase").size <= 80 and not tab.is_visible(unread_notice)
    ride_to_the_end(tab, "zebra")
    expect tab.is_visible("Next rider")
  }
}
