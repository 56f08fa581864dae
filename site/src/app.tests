import test_tabs { css, open_tab }
import ./browsing {
  chosen_title, enter_small_runs, hole, listed, log_as, offer_labels, predicted,
  record_as_suggested,
}

with test_tabs

test "the first visit shows the example rotor" {
  tab = open_tab("/")
  expect tab.count(css(".hole")) == 16
  expect tab.is_visible("Hole 5, blocked") and tab.is_visible("Hole 4, empty")
}

test "the worked example in README.md is just what the page shows" {
  tab = open_tab("/")
  tab.click("New job")
  tab.type("Holes", "12")
  tab.click("Block a hole")
  tab.click(hole(10))
  enter_small_runs(tab)
  expect tab.value("Limit") == "0.5" and tab.value("Angles run") == "with_holes"
  expect tab.is_visible("Each gram adds 1.5 mm/s, 0° clockwise of its hole.")
  expect offer_labels(tab) == ["1 weight 0.50 mm/s", "2 weights 0.13 mm/s", "3 weights 0.06 mm/s"]
  expect chosen_title(tab) == "1 weight"
  expect listed(tab) == ["Remove the 2 g trial weight from hole 4", "Add 3 g to hole 7"]
  expect tab.is_visible("That should leave 0.50 mm/s at 180°, within the limit.")

  record_as_suggested(tab, "0.4", "120")
  expect predicted(tab) == "0.40 mm/s at 120°" and tab.is_visible("Balanced")
  expect chosen_title(tab) == "No changes"
  log_as(tab, "T-7")
  expect tab.is_visible("Start from this")
}

test "it fits a phone, a tablet and a laptop" {
  tab = open_tab("/")
  tab.resize(each(340, 800, 1280), 800)
  expect not tab.overflows_horizontally(css("html"))
  expect tab.bounding_box("Trial run size").width > 50.0
  expect tab.bounding_box(css("#predicted")).y < 760.0
}

test "it goes on working when the browser can't save" {
  tab = open_tab("/")
  tab.set_storage_full(true)
  tab.click("Fit on the drawing")
  expect tab.is_visible("Balanced")
}

test "nothing that's pressed or typed makes it panic" {
  set_time_limit(240s)
  tab = open_tab("/")
  tab.run_random_steps(250)
}
