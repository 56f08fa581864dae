import test_tabs { css, open_tab }

with test_tabs

test "the first visit shows the example rotor" {
  tab = open_tab("/")
  expect tab.count(css(".hole")) == 16
  expect tab.is_visible("Hole 5, blocked") and tab.is_visible("Hole 4, empty")
}
