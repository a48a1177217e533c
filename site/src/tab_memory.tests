// The phrase and the rider that a tab keeps through a reload, Back and Forward.
import random
import test_tabs { BrowserTab, css }
import ./edits { Edit, make_edit }
import ./visitor {
  open_park, ride_and_skip, ride_to_the_end, rider_name, store_answers, tally, zebra_dare,
}

with test_tabs

test "the phrase is still there after a reload" {
  tab = open_park()
  tab.type("Your phrase", "Young pirates, sail fa")
  tab.reload()
  expect tab.value("Your phrase") == "Young pirates, sail fa"
}

test "a reload keeps the phrase, however it was made and however the page was opened" {
  set_time_limit(4m)
  tab = open_park(each("/", "/?ride=the-moon", "/?{zebra_dare}"))
  for way in Edit.all {
    before = tab.value("Your phrase")
    make_edit(tab, way)
    made = tab.value("Your phrase")
    tab.reload()
    expect (made == before) == (way == :putting_back) and tab.value("Your phrase") == made
  }
}

test "each tab keeps its own phrase" {
  set_time_limit(120s)
  (first, second) = (open_park(), open_park())
  first.type("Your phrase", "the moon")
  second.type("Your phrase", "zebra")
  for tab in [first, second] { tab.reload() }
  expect first.value("Your phrase") == "the moon" and second.value("Your phrase") == "zebra"
}

test "a link's phrase that wasn't changed isn't carried on to the next link" {
  tab = open_park()
  tab.type("Your phrase", "weird robot dance")
  tab.visit("/?ride=zebra")
  tab.visit("/")
  expect tab.value("Your phrase") == "weird robot dance"
}

test "each tab keeps the rider who was chosen in it through a reload" {
  set_time_limit(120s)
  first = open_park()
  first.click("Rider 7")
  first.type("Your phrase", "weird robot dance")
  first.reload()
  expect rider_name(first) == "Vix"
  ride_and_skip(first)
  expect first.is_visible("Next rider") and tally(first) == "1 happy rider"

  second = open_park()
  expect rider_name(second) == "Pip"
  second.click("Rider 2")
  for tab in [first, second] { tab.reload() }
  expect rider_name(first) == "Vix" and rider_name(second) == "Zed"
}

test "a tab with no choice starts at the first waiting rider, whatever another tab chose" {
  set_time_limit(120s)
  (first, second) = (open_park(), open_park())
  second.click("Rider 7")
  ride_to_the_end(first, "zebra")
  first.reload()
  expect rider_name(first) == "Zed" and rider_name(second) == "Vix"
}

test "a tab whose choice can't be read starts at the first waiting rider" {
  set_time_limit(4m)
  tab = open_park()
  store_answers(tab, `{"answers":[[0,"zebra"]]}`)

  // The last is the largest Size, and leaves no room for the riders who are shown beside it.
  for text in ["[nonsense", "", `"6"`, "-1", "6.5", "99999999999999999999", "72057594037927936"] {
    tab.store(:session, "alphabet-coaster-rider", text)
    tab.reload()
    expect rider_name(tab) == "Zed" and tab.attribute("Rider 2", "aria-pressed") == "true"
  }

  tab.click("Rider 7")
  tab.reload()
  expect rider_name(tab) == "Vix"
}

// The first of these picks the rider whose turn it already is, unless there's a dare.
type Choosing = first_face | other_face | later_riders | earlier_riders | next_rider

fn choose(tab: BrowserTab, way: Choosing) {
  match way {
    :first_face => tab.click("Rider 1")
    :other_face => tab.click("Rider 7")
    :later_riders => tab.click("Later riders")
    :earlier_riders => tab.click("Earlier riders")
    :next_rider => {
      ride_to_the_end(tab, "zebra")
      tab.click("Next rider")
    }
  }
}

test "a reload keeps the rider and the phrase, however the one was chosen and the page opened" {
  set_time_limit(4m)
  tab = open_park(
    each("/", "/?ride=the-moon", "/?{zebra_dare}", "/?{zebra_dare}&ride=the-moon", "/?dare=7")
  )
  for way in Choosing.all {
    store_answers(tab, none)
    choose(tab, way)
    (chosen, phrase) = (rider_name(tab), tab.value("Your phrase"))

    // Another tab pleases some riders, so that the first who's waiting is none of those chosen.
    store_answers(tab, `{"answers":[[0,"zebra"],[1,"zebra"],[6,"zebra"]]}`)
    tab.reload()
    expect rider_name(tab) == chosen and tab.value("Your phrase") == phrase
  }
}

fn on_show(tab: BrowserTab) -> (Text, Text) { (rider_name(tab), tab.value("Your phrase")) }

// A tab may stay open through a release, so these keys and their texts mustn't change.
test "what an earlier release kept in a tab is read back" {
  tab = open_park()
  own_key = tab.stored_keys(:session).first_where(key => key.starts_with("alphabet-coaster-page-"))
    else panic("the page has saved its own copy")
  tab.visit("/?later")
  tab.store(:session, own_key, `{"phrase":"the moon","choice":6}`)
  tab.store(:session, "alphabet-coaster-phrase", `"yard"`)
  tab.store(:session, "alphabet-coaster-rider", "2")
  tab.reload()
  expect on_show(tab) == ("Nan", "yard")
  tab.back()
  expect on_show(tab) == ("Vix", "the moon")
}

test "Back and Forward show each page's own rider and phrase, and a reload keeps them" {
  set_time_limit(120s)
  tab = open_park()
  tab.click("Rider 7")
  tab.type("Your phrase", "weird robot dance")
  tab.visit(each("/?ride=zebra", "/?{zebra_dare}"))
  tab.type("Your phrase", "yard")
  tab.click("Rider 3")
  tab.back()
  goes_forward = each(false, true)
  if goes_forward { tab.forward() }
  expected: (Text, Text) = if goes_forward { ("Nan", "yard") } else { ("Vix", "weird robot dance") }
  expect on_show(tab) == expected
  tab.reload()
  expect on_show(tab) == expected
}

// A test's Back always loads the page afresh, so this acts out a return from the browser's cache.
test "a page that comes back from the browser's cache keeps what it shows through a reload" {
  set_time_limit(120s)
  tab = open_park()
  if each(false, true) {
    tab.click("Rider 7")
    tab.type("Your phrase", "weird robot dance")
  }

  shown = on_show(tab)
  tab.store(:session, "alphabet-coaster-phrase", `"yard"`, is_heard: false)
  tab.store(:session, "alphabet-coaster-rider", "2", is_heard: false)
  tab.fire_event(css("html"), "pageshow")
  expect on_show(tab) == shown
  tab.reload()
  expect on_show(tab) == shown
}

type Step = typing | choosing | link | back | forward | reload

test "wherever a tab goes in its history, a page shows what it last did, and a reload keeps that" {
  set_time_limit(4m)
  tab = open_park()
  var rng = random.new(each(1, 2, 3))

  // What each page in the history last showed.
  var pages: List<(Text, Text)> = [on_show(tab)]
  var here = 0, returns = 0
  for turn in 0..24 {
    step = Step.all[rng.below(Step.all.size)]
    match step {
      :typing => tab.type("Your phrase", "we {turn}")
      :choosing => tab.click("Rider {rng.below(12) + 1}")
      :link => {
        // The turn sets it apart from the present address, which it would otherwise replace.
        query = rng.sample(["ride=zebra", zebra_dare, "plain"], 1)[0]
        tab.visit("/?{query}&turn={turn}")
        here += 1
        pages.truncate(here)
        pages.push(on_show(tab))
      }
      :back => {
        if here == 0 { continue }
        tab.back()
        here -= 1
        returns += 1
      }
      :forward => {
        if here == pages.size - 1 { continue }
        tab.forward()
        here += 1
      }
      :reload => tab.reload()
    }

    if step is :typing | :choosing { pages[here] = on_show(tab) }
    expect on_show(tab) == pages[here]
  }

  expect returns > 0
}
