import test_tabs { css }
import ./browsing { listed, open_job }
import ./fixtures { simple_job }
import ./job { Job }

with test_tabs

test "after the list is followed at the rig alone, its weight and hole aren't advised again" {
  tab = open_job(Job { ..simple_job(), limit: 1.0 })
  expect listed(tab).last() == "Add 2 g to hole 7"
  tab.type("Check run size", "3")
  tab.type("Check run angle", "0")
  tab.press("enter")
  if tab.is_visible("As suggested") { tab.click("As suggested") }
  expect listed(tab) == ["Add 1 g to hole 6", "Add 1 g to hole 8"]
  expect tab.texts(css(".checks li")) == ["3.00 mm/s at 0° with 1 weight on"]
}
