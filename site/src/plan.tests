import test_tabs { BrowserTab, css, open_tab }
import ./browsing { listed }

with test_tabs

fn pick_offer(tab: BrowserTab, title: Str) { tab.click(css(".offer b", text: title)) }

test "a pick outlasts a reload, so the check run is recorded with its weights" {
  tab = open_tab("/")
  pick_offer(tab, "3 weights")
  tab.reload()
  expect listed(tab) == [
    "Remove the 2.5 g trial weight from hole 1",
    "Add 0.5 g to hole 7",
    "Add 3 g to hole 12",
    "Add 2 g to hole 15",
  ]

  tab.type("Check run size", "0.7")
  tab.type("Check run angle", "90")
  tab.press("enter")
  tab.click("As suggested")
  expect tab.texts(css(".checks li")) == ["0.70 mm/s at 90° with 3 weights on"]
  expect listed(tab) == ["Add 0.5 g to hole 14"]
  tab.reload()
  expect listed(tab) == ["Add 0.5 g to hole 14"]
}
