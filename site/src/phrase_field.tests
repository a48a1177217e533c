import random
import test_tabs { BrowserTab, css }
import ./edits { Edit, make_edit }
import ./visitor { has_repair_lists, offered, open_park, ride_and_ask }

with test_tabs

const field = css("#phrase")

fn click_at(tab: BrowserTab, x: F64) {
  tab.point_at(field, x, 25.0)
  tab.pointer_down()
  tab.pointer_up()
}

test "after a click in an earlier word, the suggestions are for that word" {
  tab = open_park()
  tab.type(field, "wild goos chase")
  expect offered(tab) == ["chase", "chased", "chases"]

  // This is inside "goos".
  click_at(tab, 115.0)
  expect offered(tab) == ["goose"]
  tab.click(css(".suggestion"))
  expect tab.value(field) == "wild goose chase"
}

test "the suggestions keep up with the keys that move the caret" {
  tab = open_park()
  tab.type(field, "wild goose chase")
  for _ in 0..6 { tab.press("left") }
  expect offered(tab) == ["goose"]
  tab.press("home")
  expect offered(tab).has("wild") and offered(tab).all(word => word.starts_with("wild"))
  expect tab.value(field) == "wild goose chase"
}

const caret_keys: List<Text> = [
  "left", "right", "ctrl+left", "home", "end", "up", "down", "down",
  "shift+left", "ctrl+shift+left", "shift+home",
]

type Move = key(Text) | click(F64) | drag(F64, F64)

// The accents make the page's count of bytes differ from the browser's count of characters.
const wandered: Text = "été we goos zebr ch"

fn wander(tab: BrowserTab, moves: [Move]) {
  tab.type(field, "")
  tab.paste(field, wandered)
  for move in moves {
    match move {
      :key(key) => tab.press(key)
      :click(x) => click_at(tab, x)
      :drag(from, to) => {
        tab.point_at(field, from, 25.0)
        tab.pointer_down()
        tab.point_at(field, to, 25.0)
        tab.pointer_up()
      }
    }
  }
}

// Cuts the text on both sides of the words that the caret or the selection touches. A typed sign
// shows where the browser has it, whatever the page believes.
fn around_caret(tab: BrowserTab) -> (Text, Text, Text) {
  tab.press("#")
  (before, rest) = tab.value(field).cut('#')
  after = rest else panic("the sign was typed")
  start = before.find_last(' ').map(space => space + 1) else 0
  end = wandered.size - after.size + (after.find(' ') else after.size)
  (wandered[..start], wandered[start..end], wandered[end..])
}

test "however the caret moves, only the word that it's at is offered for, or changed" {
  set_time_limit(4m)
  tab = open_park()
  var rng = random.new(each(1, 2, 3)), picks = 0
  for _ in 0..10 {
    moves = List<Move>.filled_by(4, _ => match rng.below(6) {
      0 => :click(20.0 + rng.float() * 300.0)
      1 => :drag(20.0 + rng.float() * 300.0, 20.0 + rng.float() * 300.0)
      else => :key(caret_keys[rng.below(caret_keys.size)])
    })

    wander(tab, moves)
    (before, word, after) = around_caret(tab)
    wander(tab, moves)
    expect offered(tab).all(offer => offer.starts_with(word))

    first = offered(tab).first() else continue
    highlighted = tab.texts(css("[aria-selected=true] .suggestion span")).first()
    if highlighted is none {
      tab.click(css(".suggestion span", text: first))
    } else {
      tab.press("enter")
    }

    expect tab.value(field)
      == "{before}{highlighted else first}{if after == "" { " " } else { after }}"
    picks += 1
  }

  expect picks >= 3
}

fn expect_undo_and_redo_to_change_nothing(tab: BrowserTab) {
  before = tab.screen()
  for key in ["ctrl+z", "ctrl+z", "ctrl+z", "ctrl+shift+z", "ctrl+shift+z"] {
    tab.press(key)
    expect tab.screen() == before
  }
}

test "however the page rewrote the field, undo changes nothing but what's typed after that" {
  set_time_limit(4m)
  tab = open_park()
  tab.type(field, "Fish and chip")

  // Undoing this cut would put its text back, beside whatever the field has by then.
  for key in ["ctrl+a", "ctrl+x", "ctrl+v"] { tab.press(key) }
  make_edit(tab, each(Edit.all.filter(way => way.is_rewrite)))
  rewritten = tab.value(field)
  expect_undo_and_redo_to_change_nothing(tab)
  ride_and_ask(tab)
  tab.click(field)
  expect_undo_and_redo_to_change_nothing(tab)

  for key in ["end", "s", "ctrl+z"] { tab.press(key) }
  expect tab.value(field) == rewritten
  tab.press("ctrl+shift+z")
  expect tab.value(field) == "{rewritten}s"
}

test "the player's typing can still be undone after a ride, if the page hasn't rewritten it" {
  tab = open_park()
  tab.type(field, "Fish and chips")
  tab.press("backspace")
  ride_and_ask(tab)
  tab.click("Put mine back")
  tab.press_in(field, "ctrl+z")
  expect tab.value(field) == "Fish and chips" and not has_repair_lists(tab)
}
