// A question is about the job as it was when it was asked.
import json
import test_tabs { BrowserTab, css, open_tab }
import ./browsing {
  enter_check, enter_reading, enter_small_runs, log_as, open_job, pick_offer, shown_reading,
}
import ./fixtures { checked_job, small_job }
import ./job { Job }

with test_tabs

test "New job's question doesn't come back once another tab has started the job" {
  (tab, other) = (open_job(small_job()), open_tab("/"))
  tab.click("New job")
  expect tab.is_visible("Which weights are on the rotor?")
  other.click("New job")
  other.click("As drawn")
  enter_small_runs(tab)
  expect shown_reading(tab, "Trial run") == "5 at 36.9" and tab.count(css("dialog")) == 0
  tab.click("New job")
  expect tab.is_visible("Which weights are on the rotor?")
}

test "a check run's question closes when another tab changes the trial" {
  (tab, other) = (open_job(small_job()), open_tab("/"))
  enter_check(tab, "0.4", "120")
  expect tab.is_visible("Which weights are on the rotor?")
  other.type("Trial run size", "6")
  expect tab.value("Trial run size") == "6" and tab.count(css("dialog")) == 0
  expect tab.count(css(".checks li")) == 0
}

// Every question about the job, by the button that leads to it and one of its answers.
table Asked       | opener: Str                | answer: Str {
  new_job_weights | "New job"                  | "As drawn"
  new_job_tray    | "New job"                  | "Stay on the rotor"
  start_weights   | "Start from this"          | "As suggested"
  start_tray      | "Start from this"          | "Back in the tray"
  check_weights   | "Record with 2 weights on" | "As drawn"
  record_name     | "Log this rotor"           | "Log it"
}

// It has a record to start from, and its drawing isn't the suggestion.
fn open_question(asked: Asked) -> BrowserTab {
  var job = checked_job()
  job.rotor.fit(1, 1.0)
  tab = open_job(job)
  log_as(tab, "T-7")
  enter_reading(tab, "Check run", "0.3", "10")
  tab.click(asked.opener)
  if asked is :new_job_tray | :start_tray { tab.click("As drawn") }
  if asked is :record_name { tab.type("Name", "T-8") }
  expect tab.is_visible(css("dialog button", text: asked.answer))
  tab
}

fn expect_nothing_done(tab: BrowserTab, saved: Text?) {
  expect tab.count(css("dialog")) == 0
  expect tab.stored(:unsent, "job") == saved and tab.texts(css("#log td b")) == ["T-7"]
}

test "every question closes for good when another tab changes the job, even if it changes it back" {
  set_time_limit(120s)
  asked = Asked.all[each(0..Asked.all.size)]
  (tab, other) = (open_question(asked), open_tab("/"))
  before = tab.stored(:unsent, "job")

  // One change leaves the advice on the page, and the other takes it away.
  (field, text) = each(("Limit", "0.6"), ("Trial run size", ""))
  other.type(field, text)
  expect tab.value(field) == text
  expect_nothing_done(tab, other.stored(:unsent, "job"))
  other.click("Undo")
  expect_nothing_done(tab, before)

  tab.click(asked.opener)
  expect tab.count(css("dialog")) == 1
}

test "no answer is applied to a job that changed without the tab hearing of it" {
  set_time_limit(120s)
  asked = Asked.all[each(0..Asked.all.size)]
  tab = open_question(asked)
  newer = json.encode(Job { ..checked_job(), limit: 0.6 })
  tab.store(:unsent, "job", newer, is_heard: false)
  tab.click(asked.answer)
  expect_nothing_done(tab, newer)
  expect tab.is_visible("Another tab has changed the job. Look it over, and try again.")
}

test "another tab's pick leaves the question open, and it shows what's now suggested" {
  (tab, other) = (open_job(small_job()), open_tab("/"))
  enter_check(tab, "0.4", "120")
  before = tab.texts(css("dialog p")).last()
  pick_offer(other, "3 weights")
  expect before == "Suggested: 3 g in hole 7" and tab.texts(css("dialog p")).last() != before
  tab.click("As suggested")
  expect tab.texts(css(".checks small")) == ["with 3 weights on"]
}
