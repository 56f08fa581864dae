// The trial's hole has to be chosen, since all the advice turns with it.
import test_tabs { BrowserTab, css, open_tab, role }
import ./browsing { hole, listed, predicted }

with test_tabs

fn enter_runs(tab: BrowserTab) {
  tab.type("First run size", "4")
  tab.type("First run angle", "0")
  tab.type("Trial weight", "2")
  tab.type("Trial run size", "5")
  tab.type("Trial run angle", "36.9")
}

fn expect_to_be_asked_for_the_hole(tab: BrowserTab) {
  expect predicted(tab) == "" and listed(tab).is_empty() and tab.count(role(:tab)) == 0
  expect tab.texts(css(".bore")).join("") == ""
  expect tab.is_visible("The trial's hole is missing")
}

test "a new job gives no advice until the trial's hole is chosen" {
  tab = open_tab("/")
  tab.click("New job")
  tab.click("Block a hole")
  tab.click(hole(1))
  enter_runs(tab)
  expect_to_be_asked_for_the_hole(tab)
  tab.reload()
  expect_to_be_asked_for_the_hole(tab)

  tab.click("Choose the hole")
  expect tab.is_focused("In hole") and tab.value("In hole") == ""
  tab.type("In hole", "5")
  expect listed(tab) == ["Remove the 2 g trial weight from hole 5", "Add 3 g to hole 9"]
  expect tab.has_text(css("#outcome"), "That should leave 0.50 mm/s")
  tab.click("Undo")
  expect_to_be_asked_for_the_hole(tab)
  expect tab.value("In hole") == ""
}

test "a trial weight that stays on is nowhere until its hole is chosen, or once that's gone" {
  tab = open_tab("/")
  tab.click("New job")
  tab.click("Stays on")
  expect tab.count(css(".seated")) == 0
  enter_runs(tab)
  tab.type("In hole", "5")
  expect listed(tab)
    == ["Leave the 2 g trial weight in hole 5", "Add 0.5 g to hole 8", "Add 3 g to hole 11"]
  expect tab.has_text(css("#outcome"), "That should leave 0.16 mm/s")

  tab.type("Holes", "4")
  tab.type("Trial run size", "5")
  tab.type("Trial run angle", "36.9")
  expect_to_be_asked_for_the_hole(tab)
  expect tab.value("In hole") == "" and tab.count(css(".seated")) == 0
}
