// Whether notices can be read and closed.
import test_tabs { BrowserTab, css, wait }
import ./sharing { Copier }
import ./visitor { is_in_window, open_park, ride_to_the_end, store_answers }

type DeniedClipboard {}

DeniedClipboard is Copier {
  fn write(self, _link: Str) -> Copier.write { :refused }
}

with test_tabs, Copier = DeniedClipboard {}

test "a dare's link that the browser won't copy is shown whole, in a notice that closes" {
  set_time_limit(2m)
  width = each(320, 390, 1280)
  tab = open_park()
  tab.resize(width, 800)
  ride_to_the_end(tab, "young pirates sail far from home")
  tab.click("Dare a friend")
  text = css(".toast span")
  expect tab.texts(text)[0]
    .ends_with("/?dare=796f756e672070697261746573207361696c206661722066726f6d20686f6d65")
  expect is_in_window(tab, text, width, 800) and not tab.overflows_horizontally(text)
  expect is_in_window(tab, "Dismiss", width, 800)
  tab.click("Dismiss")
  expect tab.count(css(".toast")) == 0
}

test "every notice can be read whole and closed, however long it is and however many there are" {
  set_time_limit(4m)
  (width, height) = each((320, 340), (320, 553), (844, 340), (1280, 800))
  tab = open_park()
  tab.resize(width, height)
  store_answers(tab, "[nonsense")
  tab.visit("/?dare=7")
  expect tab.count(css(".toast")) == 2

  // No phrase that gets home has a longer link. The keyboard reaches buttons that notices cover.
  tab.type("Your phrase", "i{" a".repeat(31)}")
  for button in ["Ride", "Skip to the end"] { tab.press_in(button, "enter") }
  for _ in 0..3 {
    for button in ["Dare a friend", "Copy link"] {
      tab.press_in(button, "enter")
      expect_readable(tab, ".toast:last-child", width, height)
    }
  }

  expect tab.count(css(".toast")) == 8
  while tab.count(css(".toast")) > 0 {
    tab.scroll_by(css(".toasts"), 0.0, -5000.0)
    expect_readable(tab, ".toast:first-child", width, height)
    tab.click(css(".toast:first-child button"))
    wait(600ms)
  }
}

fn expect_readable(tab: BrowserTab, notice: Str, width: Int, height: Int) {
  for part in [notice, "{notice} span", "{notice} button"] {
    expect is_in_window(tab, css(part), width, height) and not tab.overflows_horizontally(css(part))
  }
}
