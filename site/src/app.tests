import test_tabs { css, open_tab }

with test_tabs

test "the first visit shows the example rotor" {
  tab = open_tab("/")
  expect tab.count(css(".hole")) == 16
  expect tab.is_visible("Hole 5, blocked") and tab.is_visible("Hole 4, empty")
}

test "it fits a phone, a tablet and a laptop" {
  tab = open_tab("/")
  tab.resize(each(340, 800, 1280), 800)
  expect not tab.overflows_horizontally(css("html"))
  expect tab.bounding_box("Trial run size").width > 50.0
  expect tab.bounding_box(css("#predicted")).y < 760.0
}

test "it goes on working when the browser can't save" {
  tab = open_tab("/")
  tab.set_storage_full(true)
  tab.click("Fit on the drawing")
  expect tab.is_visible("Balanced")
}

test "nothing that's pressed or typed makes it panic" {
  set_time_limit(240s)
  tab = open_tab("/")
  tab.run_random_steps(250)
}
