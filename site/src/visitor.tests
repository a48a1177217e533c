// What the page tests share: the things that a visitor does, and what they can read off the page.
import test_tabs { BrowserTab, css, open_blank_tab }

// The query of a dare that was made from "zebra", which has the two big drops that Pip wants too.
pub const zebra_dare = "dare=7a65627261"

// Few frames make a ride quick to test.
pub fn open_park(address: Str = "/") -> BrowserTab {
  tab = open_blank_tab()
  tab.set_frame_rate(5)
  tab.visit(address)
  tab
}

// Rides whatever is in the field.
pub fn ride_and_skip(tab: BrowserTab) {
  tab.click("Ride")
  tab.click("Skip to the end")
}

pub fn ride_to_the_end(tab: BrowserTab, phrase: Str) {
  tab.type("Your phrase", phrase)
  ride_and_skip(tab)
}

pub fn ride_and_ask(tab: BrowserTab) {
  ride_and_skip(tab)
  tab.click("Ask the mechanic")
}

pub fn ask_about(tab: BrowserTab, phrase: Str) {
  tab.type("Your phrase", phrase)
  ride_and_ask(tab)
}

pub fn choose_repair(tab: BrowserTab, phrase: Str) { tab.click(css(".repaired", text: phrase)) }

pub fn store_answers(tab: BrowserTab, text: Str?) { tab.store(:local, "alphabet-coaster", text) }
pub fn stored_answers(tab: BrowserTab) -> Text? { tab.stored(:local, "alphabet-coaster") }

pub fn rider_name(tab: BrowserTab) -> Text { only_text(tab, ".rider h2") }
pub fn remark(tab: BrowserTab) -> Text { only_text(tab, ".remark") }
pub fn hint(tab: BrowserTab) -> Text { only_text(tab, ".hint") }
pub fn tally(tab: BrowserTab) -> Text { only_text(tab, ".tally") }
pub fn phrase_note(tab: BrowserTab) -> Text { only_text(tab, "#phrase-note") }

fn only_text(tab: BrowserTab, selector: Str) -> Text {
  [text] = tab.texts(css(selector)) else panic("the page should have just one {selector}")
  text
}

pub fn wishes(tab: BrowserTab) -> List<Text> { tab.texts(css(".wish")) }
pub fn offered(tab: BrowserTab) -> List<Text> { tab.texts(css(".suggestion span")) }
pub fn headline(tab: BrowserTab) -> List<Text> { tab.texts(css(".report h2")) }
pub fn has_repair_lists(tab: BrowserTab) -> Bool { tab.count(css("#repairs")) > 0 }
pub fn track_name(tab: BrowserTab) -> Text? { tab.attribute(css(".stage canvas"), "aria-label") }

// Whether all of something is inside a window of this width and height.
pub fn is_in_window(tab: BrowserTab, target: Str, width: Int, height: Int) -> Bool {
  box = tab.bounding_box(target)
  box.x >= 0.0
    and box.x + box.width <= F64(width)
    and box.y >= 0.0
    and box.y + box.height <= F64(height)
}
