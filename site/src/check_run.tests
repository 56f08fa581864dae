import test_tabs { BrowserTab, css }
import ./browsing { listed, open_job, place, predicted }
import ./fixtures { simple_job }
import ./job { Job }

with test_tabs

// The page expects 1.00 at 0° from this rotor, but the run shows 1.5 at 90°.
fn open_checked_job() -> BrowserTab {
  tab = open_job(Job { ..simple_job(), limit: 0.2 })
  place(tab, "2 g", 7)
  tab.type("Check run size", "1.5")
  expect tab.is_disabled("Record with 1 weight on")
  tab.type("Check run angle", "90")
  tab.press("enter")
  tab
}

test "the advice goes on from a check run, and leaves the fitted weight alone" {
  tab = open_checked_job()
  expect tab.texts(css(".checks b")) == ["1.50 mm/s at 90°"]
  expect predicted(tab) == "1.50 mm/s at 90°"
  expect tab.texts(css(".offer b")) == ["1 change"] and listed(tab) == ["Add 1 g to hole 10"]
  expect tab.value("Check run size") == "" and tab.is_disabled("Record with 1 weight on")
}

test "the trial can't be moved under a check run, until that's discarded" {
  tab = open_checked_job()
  expect tab.is_disabled("In hole") and tab.is_disabled("Trial weight")
  tab.click("Discard check run 1")
  expect predicted(tab) == "1.00 mm/s at 0°" and not tab.is_disabled("In hole")
}

test "a trial weight that was off for the check run has to go back on" {
  tab = open_checked_job()
  tab.click("Stays on")
  expect predicted(tab) == "4.50 mm/s at 90°"
  expect listed(tab).has("Add the 2 g trial weight to hole 4")
}

test "another trial discards the check runs that were made with the old one" {
  tab = open_checked_job()
  tab.type("Trial run size", "4")
  tab.type("Trial run angle", "0")
  expect tab.count(css(".checks li")) == 1
  tab.click("Enter another trial")
  expect tab.count(css(".checks li")) == 0

  // Each gram now adds 0.75, and 2 g are still drawn in hole 7.
  tab.type("Trial weight", "4")
  tab.type("Trial run size", "5")
  tab.type("Trial run angle", "36.9")
  expect predicted(tab) == "2.50 mm/s at 0°"
}
