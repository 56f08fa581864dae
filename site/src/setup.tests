import test_tabs { css }
import ./browsing { listed, open_job, place, predicted }
import ./fixtures { simple_job }

with test_tabs

test "another ring of holes returns the weights to the tray, and keeps the readings" {
  tab = open_job(simple_job())
  place(tab, "2 g", 7)
  tab.type("Holes", "6")
  expect tab.count(css(".hole")) == 6 and tab.is_visible("2 g, 1 in the tray")
  expect tab.is_visible("The holes were cleared for the new ring. Undo brings them back.")

  // Hole 4 is now at 180°, so a gram acts 90° behind its hole, and hole 6 is at 300°.
  place(tab, "2 g", 6)
  expect predicted(tab) == "2.05 mm/s at 313°"
}

test "a trial weight that stays on is still on in another ring of holes" {
  tab = open_job(simple_job())
  tab.click("Stays on")
  tab.type("Holes", "6")
  expect tab.is_visible("Hole 4, trial weight") and predicted(tab) == "5.00 mm/s at 37°"
  expect listed(tab).first() == "Leave the 2 g trial weight in hole 4"
}

test "if the trial's hole is gone, so is its reading" {
  tab = open_job(simple_job())
  tab.click("Stays on")
  tab.type("Holes", "3")
  expect tab.value("Trial run size") == "" and listed(tab).is_empty()
  tab.click("Undo")
  expect tab.value("Trial run size") == "5" and tab.is_visible("Hole 4, trial weight")
}

test "the meter's settings reach the advice" {
  tab = open_job(simple_job())
  tab.type("Unit", "mils")
  tab.type("Limit", "1")
  expect listed(tab).last() == "Add 2 g to hole 7" and tab.is_visible("Over the 1 limit")
  tab.type("Angles run", "Against holes")
  expect listed(tab).last() == "Add 2 g to hole 1" and predicted(tab) == "4.00 mils at 0°"
}
