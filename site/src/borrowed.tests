import test_tabs { BrowserTab, css, open_tab, role }
import ./browsing { enter_check, listed, log_as, logged, open_job, place, predicted }
import ./fixtures { borrowing_job, checked_job, small_job }
import ./job { Job }
import ./reading { Entry, Reading }

with test_tabs

const locked_fields: List<Text> = ["Holes", "Unit", "Angles run"]

fn enter_first(tab: BrowserTab, size: Str, angle: Str) {
  tab.type("First run size", size)
  tab.type("First run angle", angle)
}

fn expect_first_advice(tab: BrowserTab, angle: Str) {
  expect tab.texts(css(".offer span")) == ["2.72 mm/s", "0.47 mm/s", "0.16 mm/s"]
  expect listed(tab) == ["Add 2 g to hole 9", "Add 2 g to hole 11"]
  expect tab.is_visible("That should leave 0.47 mm/s at {angle}°, within the limit.")
}

test "a job that's started from a record takes its setup, and advises from the first run" {
  tab = open_job(checked_job())
  log_as(tab, "T-7")
  tab.click("New job")
  tab.click("Stay on the rotor")
  tab.type("Holes", "16")
  tab.type("Unit", "µm")
  tab.type("Angles run", "Against holes")
  tab.type("Limit", "9")
  tab.click("Start from this")
  expect locked_fields.map(field => tab.value(field)) == ["12", "mm_per_second", "with_holes"]
  expect locked_fields.all(field => tab.is_disabled(field)) and tab.is_enabled("Limit")
  expect tab.value("Limit") == "0.5" and tab.is_visible("3 g, 0 in the tray")
  expect tab.is_visible("Hole 10, blocked") and tab.count(css(".seated")) == 1
  expect predicted(tab) == "" and tab.count(role(:tab)) == 0 and tab.is_focused("First run size")
  expect tab.count("Trial weight") == 0 and tab.texts(css(".bore")).join("") == ""
  expect tab.is_visible("The speed and the sensors must be the same as they were for that rotor.")

  enter_first(tab, "5", "80")
  expect_first_advice(tab, "9")
  tab.click("Delete T-7")
  tab.click(css("dialog .danger"))
  tab.reload()
  expect tab.count("Start from this") == 0
  expect tab.texts(css("#lender")) == ["From T-7, logged Mar 1, 2027, 9:00 AM."]
  expect_first_advice(tab, "9")
}

test "angles that run against the holes are borrowed that way" {
  var job = Job {
    ..small_job(),
    direction: :against_holes,
    second: Entry { size: 5.0, angle: 323.1 },
  }

  job.rotor.fit(6, 3.0)
  job.add_check(Reading { size: 0.4, angle: 240.0 })
  tab = open_job(job)
  log_as(tab, "T-7")
  tab.click("New job")
  tab.click("Stay on the rotor")
  tab.type("Angles run", "With holes")
  tab.click("Start from this")
  enter_first(tab, "5", "280")
  expect tab.value("Angles run") == "against_holes"
  expect_first_advice(tab, "351")
}

test "starting asks New job's questions and is one step of Undo, and New job never borrows" {
  (answer, left) = each(("Stay on the rotor", 0), ("Back in the tray", 1))
  tab = open_job(checked_job())
  log_as(tab, "T-7")
  place(tab, "1 g", 2)
  before = tab.stored(:unsent, "job")
  tab.click("Start from this")
  tab.click("As drawn")
  tab.click(answer)
  expect tab.is_visible("3 g, {left} in the tray") and tab.is_visible(css("#lender"))
  tab.click("Undo")
  expect tab.stored(:unsent, "job") == before

  // Neither a start that was canceled nor a job that borrowed carries over to a new job.
  tab.click("Start from this")
  tab.click("Cancel")
  tab.click("Redo")
  tab.click("New job")
  expect tab.count(css("#lender")) == 0 and locked_fields.all(field => tab.is_enabled(field))
}

test "only a balanced record can be started from" {
  tab = open_job(checked_job())
  for limit in ["0.39", "", "0.4"] {
    expect tab.count("Start from this") == 0
    tab.type("Limit", limit)
    log_as(tab, "A")
  }

  expect tab.count("Start from this") == 1
}

test "a record's trial weight isn't on the next rotor, and a hole blocked since isn't blocked" {
  var job = small_job()
  job.rotor.keep_trial(true)
  job.rotor.fit(7, 3.0)
  job.rotor.fit(8, 0.5)
  job.add_check(Reading { size: 0.45, angle: 200.0 })
  job.rotor.block(0)
  tab = open_job(job)
  log_as(tab, "A")
  tab.click("Start from this")
  tab.click("Stay on the rotor")
  enter_first(tab, "5", "80")
  expect predicted(tab) == "5.00 mm/s at 80°" and listed(tab).all(it => it.starts_with("Add"))
  expect tab.is_visible("Hole 10, blocked") and tab.count(css(".seated")) == 1
  expect tab.is_visible(
    css("#response", text: "Each gram adds 1.55 mm/s, 3° clockwise of its hole.")
  )
}

test "a job that borrowed is logged with what it borrowed" {
  tab = open_job(borrowing_job())
  enter_check(tab, "0.3", "350")
  tab.click("As suggested")
  log_as(tab, "T-8")
  expect logged(tab)[4..].list() == [
    "5.00 mm/s at 80°",
    "0.30 mm/s at 350°",
    "2 g in hole 9, 2 g in hole 11",
    "Balanced Each gram adds 1.4 mm/s, 5° counterclockwise of its hole.",
  ]
}

test "a borrowing job goes on from check runs that aren't stray" {
  tab = open_job(borrowing_job())
  enter_check(tab, "2.9", "9")
  tab.click("As suggested")
  expect listed(tab) == ["Add 1 g to hole 7", "Add 1 g to hole 8"]
  expect tab.has_text(css("#outcome"), "That should leave 0.20 mm/s")
  enter_check(tab, "3.5", "9")
  tab.click("As drawn")
  expect tab.count(css("#stray, .stray")) == 0 and predicted(tab) == "3.50 mm/s at 9°"
}

test "a check run that's been typed isn't carried from one borrowing job to the next" {
  tab = open_job(checked_job())
  log_as(tab, "T-7")
  tab.click("Start from this")
  tab.click("Stay on the rotor")
  enter_first(tab, "5", "80")
  tab.type("Check run size", "1.5")
  enter_first(tab, "6", "81")
  expect tab.value("Check run size") == "1.5"

  tab.click("Start from this")
  tab.click("As drawn")
  enter_first(tab, "5", "80")
  expect tab.value("Check run size") == ""
}
