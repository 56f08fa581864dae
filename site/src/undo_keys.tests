// The browser has one undo history for all the fields of a page, which its keys would reach into.
import test_tabs { BrowserTab, css }
import ./browsing {
  enter_check, enter_reading, expect_advice, log_as, shown_reading, type_small_job,
}

with test_tabs

// The simulated browser has no undo of its own. Measuring something moves a test to Chromium.
fn open_in_chromium() -> BrowserTab {
  tab = type_small_job()
  _ = tab.bounding_box("Undo")
  tab
}

test "Ctrl+Z after “Run a trial instead” leaves the first run alone" {
  set_time_limit(120s)
  tab = open_in_chromium()
  enter_check(tab, "0.4", "120")
  tab.click("As suggested")
  log_as(tab, "T-7")
  tab.click("Start from this")
  tab.click("Back in the tray")
  enter_reading(tab, "First run", "5", "80")
  tab.click("Run a trial instead")
  for _ in 0..3 { tab.press("ctrl+z") }
  expect shown_reading(tab, "First run") == "5 at 80"
  expect tab.is_focused("Trial weight") and tab.count(css("#lender")) == 0

  tab.type("Trial weight", "2")
  tab.type("In hole", "4")
  enter_reading(tab, "Trial run", "7.97", "83.7")
  expect_advice(tab, "1.5", ["1.73", "0.30", "0.10"])
}

test "the undo keys in an empty field leave the trial and the check runs alone" {
  set_time_limit(120s)
  (field, check_count) = each(("Check run size", 0), ("Name", 1))
  tab = open_in_chromium()
  if field == "Name" {
    enter_check(tab, "0.4", "120")
    tab.click("As suggested")
    tab.click("Log this rotor")
  }

  tab.click(field)
  for key in ["ctrl+z", "ctrl+z", "ctrl+z", "ctrl+shift+z"] {
    tab.press(key)
    expect shown_reading(tab, "Trial run") == "5 at 36.9" and tab.is_focused(field)
    expect tab.count(css(".checks li")) == check_count
  }
}
