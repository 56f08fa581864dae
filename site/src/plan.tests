import json
import test_tabs { BrowserTab, css, open_tab }
import ./browsing { chosen_title, listed, offer_titles, pick_offer, record_as_suggested }
import ./example { example_job }
import ./job { Job }
import ./pick { Pick }
import ./reading { Entry }

with test_tabs

test "a pick outlasts a reload, so the check run is recorded with its weights" {
  tab = open_tab("/")
  pick_offer(tab, "3 weights")
  tab.reload()
  expect listed(tab) == [
    "Remove the 2.5 g trial weight from hole 1",
    "Add 0.5 g to hole 7",
    "Add 3 g to hole 12",
    "Add 2 g to hole 15",
  ]

  record_as_suggested(tab, "0.7", "90")
  expect tab.texts(css(".checks li")) == ["0.70 mm/s at 90° with 3 weights on"]
  expect listed(tab) == ["Add 0.5 g to hole 14"]
  tab.reload()
  expect listed(tab) == ["Add 0.5 g to hole 14"]
}

fn is_on_one(tab: BrowserTab) -> Bool {
  expect offer_titles(tab).any(title => title.starts_with("1 "))
  chosen_title(tab).starts_with("1 ")
}

// What may be done after a pick.
table Sequel     | keeps_pick: Bool {
  nothing        | true
  fit            | true
  set_limit      | true
  weigh_trial    | true
  switch_trial   | true
  undo_limit     | true
  undo_reading   | false
  retype_first   | false
  retype_second  | false
  type_and_undo  | false
  check          | false
  check_and_drop | false
  new_and_undo   | false
}

test "a pick lasts until a run changes, and no reload, tab or later visit alters the advice" {
  set_time_limit(120s)
  sequel = Sequel.all[each(0..Sequel.all.size)]
  tab = open_tab("/")
  tab.type("First run size", "6.9")
  tab.type("Limit", "0.1")
  pick_offer(tab, "1 weight")
  match sequel {
    :nothing => {}
    :fit => tab.click("Fit on the drawing")
    :set_limit => tab.type("Limit", "0.2")
    :weigh_trial => tab.type("Trial weight", "2.6")
    :switch_trial => tab.click("Stays on")
    :undo_limit => {
      tab.click("Undo")
      expect tab.value("Limit") == "0.5"
    }
    :undo_reading => for _ in 0..2 { tab.click("Undo") }
    :retype_first => for angle in ["63", "62"] { tab.type("First run angle", angle) }
    :retype_second => for size in ["8.3", "8.2"] { tab.type("Trial run size", size) }
    :type_and_undo => {
      tab.type("Trial run angle", "30")
      tab.click("Undo")
    }
    :check => record_as_suggested(tab, "2.7", "90")
    :check_and_drop => {
      record_as_suggested(tab, "2.7", "90")
      tab.click("Discard check run 1")
    }
    :new_and_undo => {
      tab.click("New job")
      tab.click("As drawn")
      tab.click("Undo")
    }
  }

  expect is_on_one(tab) == sequel.keeps_pick
  advice = tab.texts(css(".advice"))
  tab.reload()
  expect tab.texts(css(".advice")) == advice
  tab.close()
  expect open_tab("/").texts(css(".advice")) == advice
}

test "picking is no step of Undo, in its own tab or another" {
  (tab, other) = (open_tab("/"), open_tab("/"))
  pick_offer(tab, "3 weights")
  expect tab.is_disabled("Undo")

  tab.type("Limit", "0.6")
  pick_offer(other, "1 weight")
  expect is_on_one(tab)
  tab.click("Undo")
  pick_offer(tab, "2 weights")
  tab.click("Redo")
  expect tab.value("Limit") == "0.6" and not is_on_one(other)
}

test "a tab that missed another's pick doesn't record a check run by its own" {
  tab = open_tab("/")
  tab.store(:unsent, "pick", json.encode(Pick(1, example_job())), is_heard: false)
  record_as_suggested(tab, "2.7", "90")
  expect tab.is_visible("Another tab has changed the job. Look it over, and try again.")
  expect tab.count(css(".checks li")) == 0 and is_on_one(tab)
}

// A test can't kill the browser, so this plays the saves coming back one at a time.
test "after a crash, a pick waits for the runs that it was made for" {
  tab = open_tab("/")
  job = Job { ..example_job(), first: Entry { size: 6.9, angle: 62.0 } }
  tab.store(:unsent, "pick", json.encode(Pick(1, job)))
  expect not is_on_one(tab)
  tab.store(:unsent, "job", json.encode(job))
  expect is_on_one(tab)
}
