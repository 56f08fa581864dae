// A question is about the job as it was when it was asked.
import test_tabs { css, open_tab }
import ./browsing { enter_check, enter_small_runs, open_job, shown_reading }
import ./fixtures { small_job }

with test_tabs

test "New job's question doesn't come back once another tab has started the job" {
  (tab, other) = (open_job(small_job()), open_tab("/"))
  tab.click("New job")
  expect tab.is_visible("Which weights are on the rotor?")
  other.click("New job")
  other.click("As drawn")
  enter_small_runs(tab)
  expect shown_reading(tab, "Trial run") == "5 at 36.9" and tab.count(css("dialog")) == 0
  tab.click("New job")
  expect tab.is_visible("Which weights are on the rotor?")
}

test "a check run's question closes when another tab changes the trial" {
  (tab, other) = (open_job(small_job()), open_tab("/"))
  enter_check(tab, "0.4", "120")
  expect tab.is_visible("Which weights are on the rotor?")
  other.type("Trial run size", "6")
  expect tab.value("Trial run size") == "6" and tab.count(css("dialog")) == 0
  expect tab.count(css(".checks li")) == 0
}
