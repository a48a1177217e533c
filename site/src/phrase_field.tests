// The suggestions, and the caret that they follow.
import random
import test_tabs { BrowserTab, css, role }
import ./visitor { offered, open_park }

with test_tabs

const field = css("#phrase")

test "a suggestion finishes the word that's being typed" {
  tab = open_park()
  tab.type(field, "the zebr")
  expect offered(tab) == ["zebra", "zebras"]
  expect tab.texts(css(".suggestion small")) == ["too high", "too high"]
  tab.press("down")
  tab.press("enter")
  expect tab.value(field) == "the zebra " and not tab.is_visible("Skip to the end")
}

test "Enter rides what was typed, and puts the suggestions away" {
  tab = open_park()
  tab.type(field, "wild horse")
  expect tab.is_visible(role(:option, "horses"))
  tab.press("enter")
  expect tab.value(field) == "wild horse" and tab.is_visible("Skip to the end")
  expect not tab.is_visible(role(:option, "horses"))
}

test "no new word is offered once the car has stalled" {
  tab = open_park()
  tab.type(field, "the old ")
  expect tab.count(css(".suggestion")) == 5
  for stalled in ["maze ", "the lazy dog "] {
    tab.type(field, stalled)
    expect tab.texts(css(".suggestion")) == []
  }
}

test "a word that's begun after a stall can be finished, and is marked" {
  tab = open_park()
  tab.type(field, "maze fe")
  expect offered(tab).has("fed")
  expect tab.texts(css(".suggestion small")) == List.filled(5, Text("stalls earlier"))
}

test "a word that the phrase has no room for comes last, and is marked" {
  tab = open_park()
  tab.type(field, "young dragons breathe fire again cam")
  expect tab.texts(css(".suggestion"))
    == ["came", "camp", "camel too long", "camps too long", "camels too long"]
}

test "a word isn't blamed for a stall that comes after it" {
  tab = open_park()
  tab.type(field, "wild goo zoo")
  for _ in " zoo".bytes { tab.press("left") }
  tab.press("s")
  expect tab.texts(css(".suggestion")) == ["goose"]
}

test "going back to an earlier word offers ways to finish that word" {
  tab = open_park()
  tab.type(field, "wild goo chase")
  for _ in " chase".bytes { tab.press("left") }
  tab.press("s")
  expect offered(tab) == ["goose"]
  tab.press("down")
  tab.press("enter")
  expect tab.value(field) == "wild goose chase"
}

test "a suggestion finishes the word at the caret, and changes nothing else" {
  set_time_limit(4m)
  tab = open_park()
  (before, after) = each(("", " old hens"), ("Café, ", "-hens!"), ("wise old ", ""))

  // The caret gets into the word by a key that types, or by keys that only move it.
  for (typed, rest, key) in [("ze", "", "b"), ("z", "b", "e"), ("ze", "b", "right")] {
    tab.type(field, before + typed + rest + after)
    for away in ["down", "escape"] { tab.press(away) }
    for _ in (rest + after).chars { tab.press("left") }
    tab.press(key)
    tab.press("down")
    expect offered(tab) == ["zebra", "zebras"]
    tab.press("enter")

    // The caret is left after the word, and after a space if that's the end of the phrase.
    tab.press("x")
    expect tab.value(field) == if after == "" { "{before}zebra x" } else { "{before}zebrax{after}" }
  }
}

fn click_at(tab: BrowserTab, x: F64) {
  tab.point_at(field, x, 25.0)
  tab.pointer_down()
  tab.pointer_up()
}

test "after a click in an earlier word, the suggestions are for that word" {
  tab = open_park()
  tab.type(field, "wild goos chase")
  expect offered(tab) == ["chase", "chased", "chases"]

  // This is inside "goos".
  click_at(tab, 115.0)
  expect offered(tab) == ["goose"]
  tab.click(css(".suggestion"))
  expect tab.value(field) == "wild goose chase"
}

test "the suggestions keep up with the keys that move the caret" {
  tab = open_park()
  tab.type(field, "wild goose chase")
  for _ in 0..6 { tab.press("left") }
  expect offered(tab) == ["goose"]
  tab.press("home")
  expect offered(tab).has("wild") and offered(tab).all(word => word.starts_with("wild"))
  expect tab.value(field) == "wild goose chase"
}

const caret_keys: List<Text> = [
  "left", "right", "ctrl+left", "home", "end", "up", "down", "down",
  "shift+left", "ctrl+shift+left", "shift+home",
]

type Move = key(Text) | click(F64) | drag(F64, F64)

// The accents make the page's count of bytes differ from the browser's count of characters.
const wandered: Text = "été we goos zebr ch"

fn wander(tab: BrowserTab, moves: [Move]) {
  tab.type(field, "")
  tab.paste(field, wandered)
  for move in moves {
    match move {
      :key(key) => tab.press(key)
      :click(x) => click_at(tab, x)
      :drag(from, to) => {
        tab.point_at(field, from, 25.0)
        tab.pointer_down()
        tab.point_at(field, to, 25.0)
        tab.pointer_up()
      }
    }
  }
}

// Cuts the text on both sides of the words that the caret or the selection touches. A typed sign
// shows where the browser has it, whatever the page believes.
fn around_caret(tab: BrowserTab) -> (Text, Text, Text) {
  tab.press("#")
  (before, rest) = tab.value(field).cut('#')
  after = rest else panic("the sign was typed")
  start = before.find_last(' ').map(space => space + 1) else 0
  end = wandered.size - after.size + (after.find(' ') else after.size)
  (wandered[..start], wandered[start..end], wandered[end..])
}

test "however the caret moves, only the word that it's at is offered for, or changed" {
  set_time_limit(4m)
  tab = open_park()
  var rng = random.new(each(1, 2, 3)), picks = 0
  for _ in 0..10 {
    moves = List<Move>.filled_by(4, _ => match rng.below(6) {
      0 => :click(20.0 + rng.float() * 300.0)
      1 => :drag(20.0 + rng.float() * 300.0, 20.0 + rng.float() * 300.0)
      else => :key(caret_keys[rng.below(caret_keys.size)])
    })

    wander(tab, moves)
    (before, word, after) = around_caret(tab)
    wander(tab, moves)
    expect offered(tab).all(offer => offer.starts_with(word))

    first = offered(tab).first() else continue
    highlighted = tab.texts(css("[aria-selected=true] .suggestion span")).first()
    if highlighted is none {
      tab.click(css(".suggestion span", text: first))
    } else {
      tab.press("enter")
    }

    expect tab.value(field)
      == "{before}{highlighted else first}{if after == "" { " " } else { after }}"
    picks += 1
  }

  expect picks >= 3
}
