// What a tab knows of the queue when it loads.
import json
import random
import test_tabs { BrowserTab, css, wait }
import ./visitor {
  hint, open_park, ride_and_skip, ride_to_the_end, rider_name, store_answers, tally, zebra_dare,
}

with test_tabs

test "each tab keeps the rider who was chosen in it through a reload" {
  set_time_limit(120s)
  first = open_park()
  first.click("Rider 7")
  first.type("Your phrase", "weird robot dance")
  first.reload()
  expect rider_name(first) == "Vix"
  ride_and_skip(first)
  expect first.is_visible("Next rider") and tally(first) == "1 happy rider"

  second = open_park()
  expect rider_name(second) == "Pip"
  second.click("Rider 2")
  for tab in [first, second] { tab.reload() }
  expect rider_name(first) == "Vix" and rider_name(second) == "Zed"
}

test "a dare puts the friend first, until another rider is chosen" {
  set_time_limit(120s)
  tab = open_park()
  tab.click("Rider 7")
  tab.visit("/?{zebra_dare}")
  expect rider_name(tab) == "A friend"
  tab.reload()
  expect rider_name(tab) == "A friend"
  tab.click("Rider 3")
  tab.reload()
  expect rider_name(tab) == "Nan"
  tab.visit("/?{zebra_dare}")
  expect rider_name(tab) == "A friend"
}

// The first of these picks the rider whose turn it already is, unless there's a dare.
type Choosing = first_face | other_face | later_riders | earlier_riders | next_rider

fn choose(tab: BrowserTab, way: Choosing) {
  match way {
    :first_face => tab.click("Rider 1")
    :other_face => tab.click("Rider 7")
    :later_riders => tab.click("Later riders")
    :earlier_riders => tab.click("Earlier riders")
    :next_rider => {
      ride_to_the_end(tab, "zebra")
      tab.click("Next rider")
    }
  }
}

test "a reload keeps the rider and the phrase, however the one was chosen and the page opened" {
  set_time_limit(4m)
  tab = open_park(
    each("/", "/?ride=the-moon", "/?{zebra_dare}", "/?{zebra_dare}&ride=the-moon", "/?dare=7")
  )
  for way in Choosing.all {
    store_answers(tab, none)
    choose(tab, way)
    (chosen, phrase) = (rider_name(tab), tab.value("Your phrase"))

    // Another tab pleases some riders, so that the first who's waiting is none of those chosen.
    store_answers(tab, `{"answers":[[0,"zebra"],[1,"zebra"],[6,"zebra"]]}`)
    tab.reload()
    expect rider_name(tab) == chosen and tab.value("Your phrase") == phrase
  }
}

fn on_show(tab: BrowserTab) -> (Text, Text) { (rider_name(tab), tab.value("Your phrase")) }

test "Back and Forward show each page's own rider and phrase, and a reload keeps them" {
  set_time_limit(120s)
  tab = open_park()
  tab.click("Rider 7")
  tab.type("Your phrase", "weird robot dance")
  tab.visit(each("/?ride=zebra", "/?{zebra_dare}"))
  tab.type("Your phrase", "yard")
  tab.click("Rider 3")
  tab.back()
  goes_forward = each(false, true)
  if goes_forward { tab.forward() }
  expected: (Text, Text) = if goes_forward { ("Nan", "yard") } else { ("Vix", "weird robot dance") }
  expect on_show(tab) == expected
  tab.reload()
  expect on_show(tab) == expected
}

// A test's Back always loads the page afresh, so this acts out a return from the browser's cache.
test "a page that comes back from the browser's cache keeps what it shows through a reload" {
  set_time_limit(120s)
  tab = open_park()
  if each(false, true) {
    tab.click("Rider 7")
    tab.type("Your phrase", "weird robot dance")
  }

  shown = on_show(tab)
  tab.store(:session, "alphabet-coaster-phrase", `"yard"`, is_heard: false)
  tab.store(:session, "alphabet-coaster-rider", "2", is_heard: false)
  tab.fire_event(css("html"), "pageshow")
  expect on_show(tab) == shown
  tab.reload()
  expect on_show(tab) == shown
}

type Step = typing | choosing | link | back | forward | reload

test "wherever a tab goes in its history, a page shows what it last did, and a reload keeps that" {
  set_time_limit(4m)
  tab = open_park()
  var rng = random.new(each(1, 2, 3))

  // What each page in the history last showed.
  var pages: List<(Text, Text)> = [on_show(tab)]
  var here = 0, returns = 0
  for turn in 0..24 {
    step = Step.all[rng.below(Step.all.size)]
    match step {
      :typing => tab.type("Your phrase", "we {turn}")
      :choosing => tab.click("Rider {rng.below(12) + 1}")
      :link => {
        // The turn sets it apart from the present address, which it would otherwise replace.
        query = rng.sample(["ride=zebra", zebra_dare, "plain"], 1)[0]
        tab.visit("/?{query}&turn={turn}")
        here += 1
        pages.truncate(here)
        pages.push(on_show(tab))
      }
      :back => {
        if here == 0 { continue }
        tab.back()
        here -= 1
        returns += 1
      }
      :forward => {
        if here == pages.size - 1 { continue }
        tab.forward()
        here += 1
      }
      :reload => tab.reload()
    }

    if step is :typing | :choosing { pages[here] = on_show(tab) }
    expect on_show(tab) == pages[here]
  }

  expect returns > 0
}

test "a link with both a dare and a phrase keeps its friend through typing and a reload" {
  tab = open_park("/?{zebra_dare}&ride=the-moon")
  tab.type("Your phrase", "we")
  tab.reload()
  expect rider_name(tab) == "A friend" and tab.value("Your phrase") == "we"
}

test "a tab with no choice starts at the first waiting rider, whatever another tab chose" {
  set_time_limit(120s)
  (first, second) = (open_park(), open_park())
  second.click("Rider 7")
  ride_to_the_end(first, "zebra")
  first.reload()
  expect rider_name(first) == "Zed" and rider_name(second) == "Vix"
}

test "a tab whose choice can't be read starts at the first waiting rider" {
  set_time_limit(4m)
  tab = open_park()
  store_answers(tab, `{"answers":[[0,"zebra"]]}`)

  // The last is the largest Size, and leaves no room for the riders who are shown beside it.
  for text in ["[nonsense", "", `"6"`, "-1", "6.5", "99999999999999999999", "72057594037927936"] {
    tab.store(:session, "alphabet-coaster-rider", text)
    tab.reload()
    expect rider_name(tab) == "Zed" and tab.attribute("Rider 2", "aria-pressed") == "true"
  }

  tab.click("Rider 7")
  tab.reload()
  expect rider_name(tab) == "Vix"
}

test "choosing the rider whose turn it is keeps their hints" {
  tab = open_park()
  tab.click("Hint")
  tab.click("Rider 1")
  expect hint(tab) == "wild ······"
}

test "after a dare, the queue goes on from the rider who was chosen before it" {
  tab = open_park()
  tab.click("Rider 7")
  tab.visit("/?{zebra_dare}")
  ride_to_the_end(tab, "zebra")
  tab.click("Next rider")
  expect rider_name(tab) == "Vix" and tab.address() == "/" and tab.is_focused("Your phrase")
}

const unread_notice = "Your saved answers couldn't be read, so the queue starts again."

test "the page says when saved answers can't be read, starts afresh, and sets them aside" {
  set_time_limit(120s)
  damaged = each(`{"answers":[[0,"zebra"],[1,7],[2,"wild goose chases"]]}`, "[nonsense")
  tab = open_park()
  expect not tab.is_visible(unread_notice)
  store_answers(tab, damaged)
  for _ in 0..2 {
    tab.reload()
    expect tally(tab) == "0 happy riders"
      and rider_name(tab) == "Pip"
      and tab.is_visible(unread_notice)
  }

  ride_to_the_end(tab, "zebra")
  tab.reload()
  expect tally(tab) == "1 happy rider" and not tab.is_visible(unread_notice)
  expect tab.stored(:local, "alphabet-coaster.unread") == damaged
}

test "whichever part of the saved answers is damaged, they're all there or the page says why not" {
  set_time_limit(4m)
  parts: List<Text> = ["\{", `"answers"`, ":", `[[0,"zebra"],`, "[", "1", ",", `"zebra"`, "]]", "}"]
  damage = each("", "null", `"zoo"`, "0")
  tab = open_park()
  for index in 0..parts.size {
    text = parts[..index].join("") + damage + parts[index + 1..].join("")
    store_answers(tab, text)
    tab.reload()
    expect tally(tab)
      == if tab.is_visible(unread_notice) { "0 happy riders" } else { "2 happy riders" }
  }
}

test "the notice is given whoever's turn it is, and waits to be read" {
  set_time_limit(120s)
  (link, whose) = each(("/", "Vix"), ("/?{zebra_dare}", "A friend"))
  tab = open_park()
  tab.click("Rider 7")
  store_answers(tab, each("", `{"answers":null}`))
  tab.visit(link)
  wait(12s)
  expect rider_name(tab) == whose and tab.is_visible(unread_notice)
}

test "an enormous saved answer is believed, but cut short as a link's phrase is" {
  tab = open_park()
  store_answers(tab, "\{\"answers\":[[0,\"{"zebra ".repeat(200_000)}\"]]}")
  tab.click("Rider 1, pleased")
  tab.click(css(".offers button"))
  tab.reload()
  expect tally(tab) == "1 happy rider" and tab.value("Your phrase") == "{"zebra ".repeat(13)}ze"
}

test "no saved answer that can be read breaks the page" {
  set_time_limit(4m)
  tab = open_park()
  for text in [
    "",
    "a",
    "maze",
    "<b>\n\u{0}\u{202e}",
    "é".repeat(100),
    "aé".repeat(100),
    "🎢".repeat(100),
    "z".repeat(500),
  ] {
    answers =
      [Int.min_value(), -1, 0, Size.largest(), Int.max_value()].map(number => (number, text))
    store_answers(tab, "\{\"answers\":{json.encode(answers)}}")
    tab.reload()
    tab.click("Rider 1, pleased")
    tab.click(css(".offers button"))
    expect tab.value("Your phrase").size <= 80 and not tab.is_visible(unread_notice)
    ride_to_the_end(tab, "zebra")
    expect tab.is_visible("Next rider")
  }
}
