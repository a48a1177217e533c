// What the page tests share.
import test_tabs { BrowserTab, css, open_blank_tab, wait }

// Few frames make a ride quick to test.
pub fn open_park(address: Str = "/") -> BrowserTab {
  tab = open_blank_tab()
  tab.set_frame_rate(5)
  tab.visit(address)
  tab
}

pub fn ride_to_the_end(tab: BrowserTab, phrase: Str) {
  tab.type("Your phrase", phrase)
  tab.click("Ride")
  tab.click("Skip to the end")
}

pub fn headline(tab: BrowserTab) -> List<Text> { tab.texts(css(".report h2")) }
