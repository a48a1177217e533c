import test_tabs { BrowserTab, css }
import ./visitor { open_park }

with test_tabs

const field = css("#phrase")

fn offered(tab: BrowserTab) -> List<Text> { tab.texts(css(".suggestion span")) }

fn click_at(tab: BrowserTab, x: F64) {
  tab.point_at(field, x, 25.0)
  tab.pointer_down()
  tab.pointer_up()
}

test "after a click in an earlier word, the suggestions are for that word" {
  tab = open_park()
  tab.type(field, "wild goos chase")
  expect offered(tab) == ["chase", "chased", "chases"]

  // This is inside "goos".
  click_at(tab, 115.0)
  expect offered(tab) == ["goose"]
  tab.click(css(".suggestion"))
  expect tab.value(field) == "wild goose chase"
}

test "the suggestions keep up with the keys that move the caret" {
  tab = open_park()
  tab.type(field, "wild goose chase")
  for _ in 0..6 { tab.press("left") }
  expect offered(tab) == ["goose"]
  tab.press("home")
  expect offered(tab).has("wild") and offered(tab).all(word => word.starts_with("wild"))
  expect tab.value(field) == "wild goose chase"
}
