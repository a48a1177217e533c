import test_tabs { css, open_tab, wait }

with test_tabs

test "the page opens with a phrase to try" {
  tab = open_tab("/")
  wait(1s)
  expect tab.value("Your phrase") == "wild goose chase"
}
