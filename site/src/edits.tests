// Every way to change the text in the field, for the tests of what has to hold after any of them.
import test_tabs { BrowserTab, css }
import ./visitor { offered, ride_and_ask, store_answers }

// In a rewrite it's the page, and not the keyboard, that changes the text.
pub table Edit        | is_rewrite: Bool {
  typing              | false
  clearing            | false
  suggestion_by_keys  | true
  suggestion_by_click | true
  word_list           | true
  rebuilding          | true
  repair              | true
  putting_back        | true
}

pub fn make_edit(tab: BrowserTab, way: Edit) {
  match way {
    :typing => tab.type("Your phrase", " Wé zoom, ")
    :clearing => tab.type("Your phrase", "")
    :suggestion_by_keys => for key in ["down", "down", "enter"] { tab.press_in("Your phrase", key) }
    :suggestion_by_click => {
      tab.press_in("Your phrase", "down")
      tab.click(css(".suggestion span", text: offered(tab)[1]))
    }
    :word_list => {
      tab.click("Word list")
      tab.click("Add aboard")
    }
    :rebuilding => {
      store_answers(tab, `{"answers":[[1,"maze"]]}`)
      tab.click("Rider 2, pleased")
      tab.click("Rebuild “maze”")
    }
    :repair | :putting_back => {
      ride_and_ask(tab)
      tab.click(css(".lists > :first-child li:first-child button"))
      if way == :putting_back { tab.click("Put mine back") }
    }
  }
}
