import test_tabs { BrowserTab, css, role }
import ./browsing {
  bin, enter_check, enter_reading, listed, log_as, logged, offer_figures, open_job, place,
  predicted, record_as_suggested, weights_warning,
}
import ./fixtures { borrowing_job, checked_job, small_job }
import ./job { Job }
import ./reading { Amplitude, Entry, Reading }

with test_tabs

const locked_fields: List<Text> = ["Holes", "Unit", "Angles run"]

fn expect_first_advice(tab: BrowserTab, angle: Str) {
  expect offer_figures(tab) == ["2.72 mm/s", "0.47 mm/s", "0.16 mm/s"]
  expect listed(tab) == ["Add 2 g to hole 9", "Add 2 g to hole 11"]
  expect tab.is_visible("That should leave 0.47 mm/s at {angle}°, within the limit.")
}

test "a job that's started from a record takes its setup, and advises from the first run" {
  tab = open_job(checked_job())
  log_as(tab, "T-7")
  tab.click("New job")
  tab.click("Stay on the rotor")
  tab.type("Holes", "16")
  tab.type("Unit", "µm")
  tab.type("Angles run", "Against holes")
  tab.type("Limit", "9")
  tab.click("Start from this")
  expect locked_fields.map(field => tab.value(field)) == ["12", "mm_per_second", "with_holes"]
  expect locked_fields.all(field => tab.is_disabled(field)) and tab.is_enabled("Limit")
  expect tab.value("Limit") == "0.5" and tab.is_visible("3 g, 0 in the tray")
  expect tab.is_visible("Hole 10, blocked") and tab.count(css(".seated")) == 1
  expect predicted(tab) == "" and tab.count(role(:tab)) == 0 and tab.is_focused("First run size")
  expect tab.count("Trial weight") == 0 and tab.texts(css(".bore")).join("") == ""
  expect tab.is_visible("The speed and the sensors must be the same as they were for that rotor.")

  enter_reading(tab, "First run", "5", "80")
  expect_first_advice(tab, "9")
  tab.click("Delete T-7")
  tab.click(css("dialog .danger"))
  tab.reload()
  expect tab.count("Start from this") == 0
  expect tab.texts(css("#lender")) == ["From T-7, logged Mar 1, 2027, 9:00 AM."]
  expect_first_advice(tab, "9")
}

test "angles that run against the holes are borrowed that way" {
  var job = Job {
    ..small_job(),
    direction: :against_holes,
    second: Entry { size: 5.0, angle: 323.1 },
  }

  job.rotor.fit(6, 3.0)
  job.add_check(Reading { size: 0.4, angle: 240.0 })
  tab = open_job(job)
  log_as(tab, "T-7")
  tab.click("New job")
  tab.click("Stay on the rotor")
  tab.type("Angles run", "With holes")
  tab.click("Start from this")
  enter_reading(tab, "First run", "5", "280")
  expect tab.value("Angles run") == "against_holes"
  expect_first_advice(tab, "351")
}

test "starting asks New job's questions and is one step of Undo, and New job never borrows" {
  (answer, left) = each(("Stay on the rotor", 0), ("Back in the tray", 1))
  tab = open_job(checked_job())
  log_as(tab, "T-7")
  place(tab, "1 g", 2)
  before = tab.stored(:unsent, "job")
  tab.click("Start from this")
  tab.click("As drawn")
  tab.click(answer)
  expect tab.is_visible("3 g, {left} in the tray") and tab.is_visible(css("#lender"))
  tab.click("Undo")
  expect tab.stored(:unsent, "job") == before

  // Neither a start that was canceled nor a job that borrowed carries over to a new job.
  tab.click("Start from this")
  tab.click("Cancel")
  tab.click("Redo")
  tab.click("New job")
  expect tab.count(css("#lender")) == 0 and locked_fields.all(field => tab.is_enabled(field))
}

test "New job doesn't borrow from a record whose question was closed" {
  tab = open_job(small_job())
  record_as_suggested(tab, "0.4", "120")
  log_as(tab, "T-7")
  tab.click("Start from this")
  tab.press("escape")
  tab.click("New job")
  tab.click("Back in the tray")
  expect tab.count(css("#lender")) == 0 and tab.texts(css(".runs h2"))[1] == "Trial run"
}

test "the record isn't lost between the questions, though the first answer changes the drawing" {
  tab = open_job(checked_job())
  log_as(tab, "T-7")
  place(tab, "1 g", 2)
  tab.click("Start from this")
  tab.click("As suggested")
  tab.click("Stay on the rotor")
  expect tab.has_text(css("#lender"), "From T-7") and tab.count(css("dialog")) == 0
  expect tab.is_visible("1 g, 3 in the tray") and tab.is_visible("3 g, 0 in the tray")
}

test "only a balanced record can be started from" {
  tab = open_job(checked_job())
  for limit in ["0.39", "", "0.4"] {
    expect tab.count("Start from this") == 0
    tab.type("Limit", limit)
    log_as(tab, "A")
  }

  expect tab.count("Start from this") == 1
}

test "a record's trial weight isn't on the next rotor, and a hole blocked since isn't blocked" {
  var job = small_job()
  job.rotor.keep_trial(true)
  job.rotor.fit(7, 3.0)
  job.rotor.fit(8, 0.5)
  job.add_check(Reading { size: 0.45, angle: 200.0 })
  job.rotor.block(0)
  tab = open_job(job)
  log_as(tab, "A")
  tab.click("Start from this")
  tab.click("Stay on the rotor")
  enter_reading(tab, "First run", "5", "80")
  expect predicted(tab) == "5.00 mm/s at 80°" and listed(tab).all(it => it.starts_with("Add"))
  expect tab.is_visible("Hole 10, blocked") and tab.count(css(".seated")) == 1
  expect tab.is_visible(
    css("#response", text: "Each gram adds 1.55 mm/s, 3° clockwise of its hole.")
  )
}

test "a job that borrowed is logged with what it borrowed" {
  tab = open_job(borrowing_job())
  record_as_suggested(tab, "0.3", "350")
  log_as(tab, "T-8")
  expect logged(tab)[4..].list() == [
    "5.00 mm/s at 80°",
    "0.30 mm/s at 350°",
    "2 g in hole 9, 2 g in hole 11",
    "Balanced Each gram adds 1.4 mm/s, 5° counterclockwise of its hole.",
  ]
}

test "a borrowing job goes on from check runs that aren't stray" {
  tab = open_job(borrowing_job())
  record_as_suggested(tab, "2.9", "9")
  expect listed(tab) == ["Add 1 g to hole 7", "Add 1 g to hole 8"]
  expect tab.has_text(css("#outcome"), "That should leave 0.20 mm/s")
  enter_check(tab, "3.5", "9")
  tab.click("As drawn")
  expect tab.count(css("#stray, .stray")) == 0 and predicted(tab) == "3.50 mm/s at 9°"
}

test "a check run that's been typed isn't carried from one borrowing job to the next" {
  tab = open_job(checked_job())
  log_as(tab, "T-7")
  tab.click("Start from this")
  tab.click("Stay on the rotor")
  enter_reading(tab, "First run", "5", "80")
  tab.type("Check run size", "1.5")
  enter_reading(tab, "First run", "6", "81")
  expect tab.value("Check run size") == "1.5"

  tab.click("Start from this")
  tab.click("As drawn")
  enter_reading(tab, "First run", "5", "80")
  expect tab.value("Check run size") == ""
}

fn open_stray_job() -> BrowserTab {
  tab = open_job(borrowing_job())
  record_as_suggested(tab, "3", "9")
  tab
}

fn expect_no_advice(tab: BrowserTab) {
  expect tab.texts(css(".stray")) == ["Stray The prediction was 0.47 mm/s at 9°."]
  expect tab.has_text(css("#in-doubt"), "The check run of 3.00 mm/s at 9° was far from")
  expect predicted(tab) == "" and tab.count(role(:tab)) == 0 and listed(tab).is_empty()
  expect tab.count(css(".predicted, .effect, .tag, .helps")) == 0
  expect tab.count("Check run size") == 0 and tab.count("Log this rotor") == 0
}

test "a stray run stops a borrowing job, until it's within the limit or discarded" {
  tab = open_stray_job()
  expect_no_advice(tab)
  tab.reload()
  tab.click(bin("1 g"))
  expect_no_advice(tab)
  tab.press("escape")

  tab.type("Limit", "3")
  expect predicted(tab) == "3.00 mm/s at 9°" and tab.count(role(:tab)) > 0
  tab.type("Limit", "0.5")
  expect_no_advice(tab)
  tab.click(each("Discard that run", "Discard check run 1"))
  expect_first_advice(tab, "9")
}

test "it's the stray run that's discarded, and not the last" {
  var job = borrowing_job()
  sizes: List<Amplitude> = [5.1, 8.0, 7.0]
  for size in sizes { job.add_check(Reading { size, angle: 80.0 }) }
  tab = open_job(job)
  tab.click("Discard that run")
  expect tab.texts(css(".checks b")) == ["5.10 mm/s at 80°", "7.00 mm/s at 80°"]
  expect predicted(tab) == "7.00 mm/s at 80°"
}

test "running a trial instead keeps the first run, bares the rotor, and is one step of Undo" {
  tab = open_stray_job()
  tab.click(css("{each("#in-doubt", ".runs")} button", text: "Run a trial instead"))
  expect tab.value("First run size") == "5" and tab.value("First run angle") == "80"
  expect tab.is_visible("2 g, 2 in the tray") and tab.is_visible("Hole 10, blocked")
  expect tab.count(css(".seated")) == 1 and tab.count(css(".checks li")) == 0
  expect tab.value("In hole") == "" and locked_fields.all(field => tab.is_enabled(field))
  expect tab.is_visible(weights_warning) and predicted(tab) == "" and tab.is_focused("Trial weight")

  tab.click("Undo")
  expect_no_advice(tab)
  expect tab.is_visible(css("#lender")) and tab.is_visible("Hole 9, 2 g")
  expect not tab.is_visible(weights_warning)

  // The reminder lasts until the trial has been run.
  tab.click("Redo")
  tab.reload()
  tab.type("Trial weight", "2")
  tab.type("In hole", "1")
  expect tab.is_visible(weights_warning)
  enter_reading(tab, "Trial run", "7", "80")
  expect not tab.is_visible(weights_warning)
    and tab.has_text(css("#response"), "1 mm/s, 80° clockwise")
}

test "a trial is on offer even before the first run, or while all is well" {
  tab = open_job(each(borrowing_job(), Job { ..borrowing_job(), first: Entry {} }))
  tab.click("Run a trial instead")
  expect tab.count(css("#lender")) == 0 and tab.value("Trial weight") == ""
}

test "nothing that's pressed or typed makes a borrowing job or the log panic" {
  set_time_limit(240s)
  tab = open_job(checked_job())
  log_as(tab, "T-7")
  tab.click("Start from this")
  tab.click("Stay on the rotor")
  enter_reading(tab, "First run", "5", "80")
  record_as_suggested(tab, "2.9", "9")
  tab.run_random_steps(100)
}
