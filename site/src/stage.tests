// These read the drawings back, at places that were worked out by hand.
import test_tabs { BrowserTab, TestColor, css, wait }
import ./colors { gold, gray, mint, pink, red }
import ./visitor { ask_about, choose_repair, is_in_window, open_park, ride_to_the_end }

with test_tabs

const stage = css(".stage canvas")

// With less motion the camera stays still, on a canvas of 1280 by 440.
fn open_still_park() -> BrowserTab {
  tab = open_park()
  tab.resize(1280, 800)
  tab.set_reduced_motion(true)
  tab
}

// Seven letters, the lift, the stations and the margins are 14.4 letters wide. A level is 13.2
// pixels, and the ground is 396 down.
fn color_near(
  tab: BrowserTab,
  place: F64,
  level: F64,
  right: F64 = 0.0,
  up: F64 = 0.0,
) -> TestColor {
  tab.color_at(stage, (place + 5.7) * 1280.0 / 14.4 + right, 396.0 - level * 13.2 - up)
}

// Which of the seven signs are filled with their word's color, beside the letter itself.
fn lit_signs(tab: BrowserTab, levels: [F64]) -> List<Bool> {
  List.filled_by(
    7,
    i => color_near(tab, F64(i), levels[i], right: -9.0, up: -4.0)
      == if i < 3 { pink } else { mint },
  )
}

test "the rail is drawn at its letters' height, and is gray for a word that isn't listed" {
  tab = open_still_park()
  tab.type("Your phrase", "the moon")
  wait(1s)
  expect color_near(tab, 4.5, 14.0) == mint and color_near(tab, 4.5, 15.0) != mint

  tab.type("Your phrase", "the mooz")
  wait(1s)
  expect color_near(tab, 4.5, 14.0) == gray
}

test "the car pauses on the first letter, and ends up at home" {
  tab = open_still_park()
  tab.type("Your phrase", "the moon")
  tab.click("Ride")
  wait(3200ms)
  expect color_near(tab, 0.0, 19.0, up: 17.0) == red
  tab.click("Skip to the end")
  wait(1s)
  expect color_near(tab, 0.0, 19.0, up: 17.0) != red
    and color_near(tab, 7.47, 13.0, up: 17.0) == red
  expect lit_signs(tab, [19.0, 7.0, 4.0, 12.0, 14.0, 14.0, 13.0]) == List.filled(7, true)
}

test "only the letters that the car got to are lit, and the one that stopped it is ringed" {
  tab = open_still_park()
  ride_to_the_end(tab, "the lazy")
  wait(1s)
  expect lit_signs(tab, [19.0, 7.0, 4.0, 11.0, 0.0, 25.0, 24.0])[..4] == [true, true, true, true]
  expect lit_signs(tab, [19.0, 7.0, 4.0, 11.0, 0.0, 25.0, 24.0])[5..] == [false, false]
  expect color_near(tab, 5.0, 25.0, right: -20.0) == red
}

test "the reach line falls a level in four letters, and shows only when it's asked for" {
  tab = open_still_park()
  tab.type("Your phrase", "the moon")
  wait(1s)

  // The line is dashed, so this looks along a few pixels of it.
  expect not has_gold_at(tab, 4.0, 18.0)
  tab.click("Show the car's reach")
  wait(1s)
  expect has_gold_at(tab, 4.0, 18.0) and not has_gold_at(tab, 4.0, 19.0)
}

fn has_gold_at(tab: BrowserTab, place: F64, level: F64) -> Bool {
  [-4.0, 0.0, 4.0].any(right => color_near(tab, place, level, right: right) == gold)
}

test "the picture shows the track that was ridden" {
  tab = open_still_park()
  ride_to_the_end(tab, "the moon")
  tab.click("Enlarge the picture")
  wait(1s)

  // Inside its border of 24, the picture has 80 units to a letter and 15 to a level.
  picture = css("dialog canvas")
  scale = tab.bounding_box(picture).width / 1200.0
  expect tab.color_at(picture, (24.0 + 10.2 * 80.0) * scale, (474.0 - 14.0 * 15.0) * scale) == mint
}

fn scroll_page(tab: BrowserTab, down: F64) { tab.scroll_by(css("#phrase"), 0.0, down) }

test "on a phone, pressing Ride brings the track into view, and the player can scroll away" {
  tab = open_park()
  tab.resize(375, 553)
  ask_about(tab, "fish and chips")
  choose_repair(tab, "which and chips")
  scroll_page(tab, tab.bounding_box("Ride").y)
  expect not is_in_window(tab, stage, 375, 553)
  tab.click("Ride")
  expect is_in_window(tab, stage, 375, 553)

  scroll_page(tab, 200.0)
  wait(1s)
  expect not is_in_window(tab, stage, 375, 553) and tab.is_visible("Skip to the end")
}

test "on a phone on its side, Enter brings the track into view" {
  tab = open_park()
  tab.resize(844, 340)
  tab.type("Your phrase", "zebra")
  scroll_page(tab, tab.bounding_box("Ride").y)
  expect not is_in_window(tab, stage, 844, 340)
  tab.press("enter")
  wait(1s)
  expect is_in_window(tab, stage, 844, 340)
}

test "on a desktop, Ride doesn't scroll the page" {
  tab = open_park()
  before = tab.bounding_box(stage)
  tab.click("Ride")
  wait(1s)
  expect tab.bounding_box(stage) == before
}

test "wherever the page is scrolled to, a ride starts in view, and moves nothing if it was" {
  set_time_limit(4m)
  tab = open_park()
  (width, height) = each((320, 480), (375, 553), (844, 340), (667, 256), (1280, 500), (1280, 800))
  tab.resize(width, height)
  for (control, key) in [("Your phrase", "enter"), ("Ride", "space")] {
    // The header is 52 pixels high.
    for down in [0.0, 30.0, 52.0, 53.0, 200.0, 2000.0] {
      tab.focus(control)
      tab.scroll_by(css("main"), 0.0, -2000.0)
      tab.scroll_by(css("main"), 0.0, down)
      (was_in_view, before) = (is_in_window(tab, stage, width, height), tab.bounding_box(stage))
      tab.press(key)
      expect is_in_window(tab, stage, width, height) and tab.is_visible("Skip to the end")
      if was_in_view { expect tab.bounding_box(stage) == before }
    }
  }
}
