// What's typed during one visit to one field is one step of Undo.
import test_tabs { css }
import ./browsing { expect_advice, shown_reading, type_small_job }

with test_tabs

test "Undo brings back a reading that was typed over" {
  tab = type_small_job()
  if each(true, false) { tab.click(css(".offer b", text: "3 weights")) }
  tab.type("Trial run size", "0.4")
  tab.click("Undo")
  expect shown_reading(tab, "Trial run") == "5 at 36.9"
  expect_advice(tab, "1.5", ["0.50", "0.13", "0.06"])
  tab.click("Redo")
  expect shown_reading(tab, "Trial run") == "0.4 at 36.9"
}

test "a run's size and its angle are separate steps" {
  tab = type_small_job()
  tab.click("Undo")
  expect shown_reading(tab, "Trial run") == "5 at "
}
