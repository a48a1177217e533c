import test_tabs { BrowserTab, TestColor, becomes_true, css, role, wait }
import ./colors { cream, gold, mint, night, pink, red, timber, violet, white }
import ./visitor { open_park, ride_to_the_end }

with test_tabs

const picture = css(".thumbnail canvas")

test "each ride gets its own picture, even one that stalls" {
  tab = open_park()
  expect tab.count(picture) == 0
  ride_to_the_end(tab, "zebra")
  expect tab.name_of(picture) == "Pip rode home · 2 big drops · top speed 110 km/h"
  ride_to_the_end(tab, "maze")
  expect tab.name_of(picture) == "Pip is still out there, somewhere before the Z."
}

test "the picture is enlarged, and saved under the name of its phrase" {
  tab = open_park()
  ride_to_the_end(tab, "Wild horses!")
  tab.click("Enlarge the picture")
  expect tab.is_visible(role(:dialog, "Your picture"))
  tab.click(css("dialog button", text: "Save picture"))
  expect becomes_true(5s, () => tab.downloads().size == 1)
  saved = tab.downloads()[0]
  expect saved.name == "wild-horses.png" and saved.body[1..4] == "PNG".bytes
  expect saved.body.be32(16) == 1800 and saved.body.be32(20) == 1080
  tab.click("Close")
  expect not tab.is_visible(role(:dialog, "Your picture"))
}

// The enlarged picture, which is read in the 1200 by 720 units that it's drawn in.
data Enlarged { tab: BrowserTab, scale: F64 }

fn picture_of(phrase: Str) -> Enlarged {
  tab = open_park()
  ride_to_the_end(tab, phrase)
  tab.click("Enlarge the picture")
  wait(1s)
  Enlarged { tab, scale: tab.bounding_box(css("dialog canvas")).width / 1200.0 }
}

fn Enlarged.color_at(self, x: F64, y: F64) -> TestColor {
  @tab.color_at(css("dialog canvas"), x * @scale, y * @scale)
}

// The colors at even steps along a row.
fn Enlarged.row(self, from: F64, to: F64, y: F64, step: F64 = 1.0) -> List<TestColor> {
  List.filled_by(
    ((to - from) / step).to_int_clamped(0, 1200),
    i => @color_at(from + F64(i) * step, y),
  )
}

test "the last letter, the home station, its sign and the close-up can all be seen" {
  set_time_limit(120s)

  // Both end on the ground, 474 down. The picture's 1152 units hold their letters and 7.4 more.
  (text, across, zoom, color) = each(
    ("zebra", 1152.0 / 12.4, 1.15, pink),
    ("young pirates sail far from home a", 1152.0 / 35.4, 0.71, mint),
  )
  shown = picture_of(text)
  last_letter = 1176.0 - 2.7 * across
  (left, right) = (last_letter + 0.4 * across, last_letter + 2.0 * across)
  expect shown.color_at(last_letter, 474.0 + 10.0 * zoom) == color
  expect shown.color_at(left - 3.0 * zoom, 474.0 - 44.0 * zoom) == red
  expect shown.color_at(right + 3.0 * zoom, 474.0 - 44.0 * zoom) == red
  for x in [left + 5.0, right] { expect shown.color_at(x, 474.0 + 7.5 * zoom) == timber }

  // Each half of the sign has gold lettering, just below its middle.
  middle = (left + right) / 2.0
  for from in [middle - 16.0 * zoom, middle] {
    expect [22.0, 23.0].any(
      down => shown.row(from, from + 16.0 * zoom, 474.0 + down * zoom, step: 0.5).has(gold)
    )
  }

  close_up = shown.row(960.0, 1190.0, 615.0, step: 4.0)
  expect close_up.has(white) and close_up.has(red)
}

// The whole ride is drawn in a view that ends 524 down, so whatever is below that covers none of
// it.
test "the close-up is wholly on the card below the ride, whatever the phrase" {
  set_time_limit(120s)
  shown =
    picture_of(each("we", "zebra", "maze", "a jazz", "young dragons breathe fire again a a a a"))
  expect shown.row(0.0, 1200.0, 526.0, step: 6.0).all(color => color == cream)
  expect shown.row(960.0, 1190.0, 615.0, step: 4.0).has(white)
  expect shown.row(960.0, 1200.0, 718.0, step: 6.0).all(color => color == cream)
}

// A test can't read a canvas's words, so this looks for their ink. Which words are written is
// claimed in drawing/postcard.stet, and the picture's name is made by the same function as its
// line.
test "the picture bears its phrase and the line about its ride, whether or not it got home" {
  set_time_limit(120s)
  (phrase, line) = each(
    ("zebra", "Pip rode home · 2 big drops · top speed 110 km/h"),
    ("maze", "Pip is still out there, somewhere before the Z."),
  )
  shown = picture_of(phrase)
  expect shown.tab.name_of(css("dialog canvas")) == line

  // Each has ink near its start and near its end, and none well beyond that.
  for (y, ink, late, beyond) in [(612.0, night, 120.0, 300.0), (670.0, violet, 440.0, 760.0)] {
    for from in [36.0, late] { expect shown.row(from, from + 50.0, y).has(ink) }
    expect shown.row(beyond, beyond + 50.0, y).all(color => color == cream)
  }
}
