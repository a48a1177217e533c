import test_tabs { becomes_true, css, role }
import ./visitor { open_park, ride_to_the_end }

with test_tabs

const picture = css(".thumbnail canvas")

test "each ride gets its own picture, even one that stalls" {
  tab = open_park()
  expect tab.count(picture) == 0
  ride_to_the_end(tab, "zebra")
  expect tab.name_of(picture) == "Pip rode home · 2 big drops · top speed 110 km/h"
  ride_to_the_end(tab, "maze")
  expect tab.name_of(picture) == "Pip is still out there, somewhere before the Z."
}

test "the picture is enlarged, and saved under the name of its phrase" {
  tab = open_park()
  ride_to_the_end(tab, "Wild horses!")
  tab.click("Enlarge the picture")
  expect tab.is_visible(role(:dialog, "Your picture"))
  tab.click(css("dialog button", text: "Save picture"))
  expect becomes_true(5s, () => tab.downloads().size == 1)
  saved = tab.downloads()[0]
  expect saved.name == "wild-horses.png" and saved.body[1..4] == "PNG".bytes
  expect saved.body.be32(16) == 1800 and saved.body.be32(20) == 1080
  tab.click("Close")
  expect not tab.is_visible(role(:dialog, "Your picture"))
}
