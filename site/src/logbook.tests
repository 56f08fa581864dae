import json
import test_tabs { BrowserTab, css, open_tab }
import ./browsing { log_as, logged, open_job, pick_offer, place, record_as_suggested }
import ./fixtures { checked_job, record_of, small_job }
import ./job { Job }
import ./reading { Reading }

with test_tabs

fn names(tab: BrowserTab) -> List<Text> { tab.texts(css("#log td b")) }

test "a record has what was measured, and outlasts Undo and a reload" {
  tab = open_job(small_job())
  expect tab.count("Log this rotor") == 0
  record_as_suggested(tab, "0.4", "120")
  place(tab, "1 g", 2)
  for name in ["   ", "x".repeat(41)] {
    log_as(tab, name)
    expect tab.is_visible("A name has 1 to 40 characters.") and names(tab).is_empty()
    tab.click("Cancel")
  }

  job = tab.stored(:unsent, "job")
  log_as(tab, " T-7 ")
  record: List<Text> = [
    "T-7",
    "Mar 1, 2027, 9:00 AM",
    "12",
    "0.5 mm/s",
    "4.00 mm/s at 0°",
    "0.40 mm/s at 120°",
    "3 g in hole 7",
    "Balanced Each gram adds 1.4 mm/s, 5° counterclockwise of its hole.",
  ]
  expect logged(tab) == record and tab.stored(:unsent, "job") == job and tab.is_focused(css("#log"))
  expect tab.has_text(css("#response"), "Each gram adds 1.5 mm/s")

  tab.click("Undo")
  expect tab.is_visible("Hole 2, empty") and logged(tab) == record
  tab.click("Undo")
  tab.type("Unit", "mils")
  tab.reload()
  expect logged(tab) == record
}

test "a record is over the limit by its reading, and has no verdict without a limit" {
  (limit, shown, verdict) = each(("0.5", "0.5 mm/s", "Over the limit"), ("", "None", ""))
  var job = small_job()
  job.rotor.fit(6, 3.0)
  job.add_check(Reading { size: 0.6, angle: 120.5 })
  tab = open_job(job)
  tab.type("Limit", limit)
  log_as(tab, "A")
  expect logged(tab)[3..].list()
    == [shown, "4.00 mm/s at 0°", "0.60 mm/s at 120.5°", "3 g in hole 7", verdict]
}

test "a record's sizes have the decimals that its own runs need, and not the trial's" {
  (trial, check, in_job, first_logged, check_logged) =
    each(("5.001", "0.4", "0.400", "4.00", "0.40"), ("5", "0.405", "0.405", "4.000", "0.405"))

  tab = open_job(small_job())
  tab.type("Trial run size", trial)
  pick_offer(tab, "1 weight")
  record_as_suggested(tab, check, "120")
  log_as(tab, "A")
  expect tab.texts(css(".checks b")) == ["{in_job} mm/s at 120°"]
  expect logged(tab)[4..6].list() == ["{first_logged} mm/s at 0°", "{check_logged} mm/s at 120°"]
}

test "a record lists the trial weight if that was on for the run" {
  var job = small_job()
  job.rotor.keep_trial(true)
  job.rotor.fit(7, 3.0)
  job.rotor.fit(8, 0.5)
  job.add_check(Reading { size: 0.45, angle: 200.0 })
  tab = open_job(job)
  tab.click("Comes off")
  log_as(tab, "A")
  expect logged(tab)[6..].list() == [
    "the 2 g trial weight in hole 4, 3 g in hole 8, 0.5 g in hole 9",
    "Balanced Each gram adds 1.55 mm/s, 3° clockwise of its hole.",
  ]
}

test "the example can't be logged" {
  tab = open_tab("/")
  record_as_suggested(tab, "12", "100")
  expect tab.count("Log this rotor") == 0 and tab.is_visible("The example can't be logged.")
}

test "two tabs keep each other's records, newest first, and names may repeat" {
  (tab, other) = (open_job(checked_job()), open_tab("/"))
  log_as(tab, "A")
  log_as(other, "B")
  log_as(tab, "A")
  for one in [tab, other] {
    expect names(one) == ["A", "B", "A"]
    one.reload()
    expect names(one) == ["A", "B", "A"]
  }
}

test "a tab that missed another's change to the job doesn't log the old one" {
  tab = open_job(checked_job())
  tab.store(:unsent, "job", json.encode(Job { ..checked_job(), limit: 0.3 }), is_heard: false)
  log_as(tab, "A")
  expect tab.is_visible("Another tab has changed the job. Look it over, and try again.")
  expect names(tab).is_empty() and tab.value("Limit") == "0.3"
}

test "a record that can't be read is reported, and left as it is" {
  tab = open_job(checked_job())
  damaged = each("damaged", json.encode(record_of(checked_job())).replace("0.500", "0.300"))
  tab.store_file("log/old", damaged.bytes)
  tab.reload()
  log_as(tab, "A")
  expect tab.is_visible("1 record in the log can't be read. Nothing has been overwritten.")
  expect names(tab) == ["A"] and tab.stored_file("log/old")?.text() == damaged
}

test "a save that fails is reported, and loses no earlier record" {
  tab = open_job(checked_job())
  log_as(tab, "A")
  expect not tab.has_text(css("#log"), "The log couldn't be saved")
  tab.set_storage_full(true)
  log_as(tab, "B")
  expect tab.has_text(css("#log"), "The log couldn't be saved")
  tab.reload()
  expect names(tab) == ["A"]
}

test "only the record that was pressed is deleted, and only after a yes" {
  tab = open_job(checked_job())
  for name in ["A", "B", "C"] { log_as(tab, name) }
  tab.click("Delete B")
  tab.click("Cancel")
  expect names(tab) == ["C", "B", "A"]

  // Another tab's record moves the rows while the question is open.
  other = open_tab("/")
  tab.click("Delete B")
  log_as(other, "D")
  tab.click(css("dialog .danger"))
  expect names(tab) == ["D", "C", "A"] and tab.is_disabled("Undo")

  log_as(other, "E")
  tab.reload()
  expect names(tab) == ["E", "D", "C", "A"]
}

test "the longest name, with a weight in each of 48 holes, fits a phone, a tablet and a laptop" {
  var job = small_job()
  job.set_hole_count(48)
  job.rotor.stock(999.99, 48)
  for hole in 0..48 { job.rotor.fit(hole, 999.99) }
  job.add_check(Reading { size: 0.125, angle: -359.9 })
  tab = open_job(job)
  log_as(tab, "W".repeat(40))
  for width in [340, 800, 1000, 1280] {
    tab.resize(width, 800)
    expect not tab.overflows_horizontally(css("html, #log, #log div"))
  }
}

test "a long log is in pages, and a new record is seen at the top of the first" {
  tab = open_job(checked_job())
  saved = json.encode(record_of(checked_job()))
  for number in 10..40 {
    tab.store_file(
      "log/00000000-0000-7000-8000-0000000000{number}",
      saved.replace("T-7", "{number}").bytes,
    )
  }

  tab.reload()
  expect names(tab) == List.filled_by(25, row => "{39 - row}")
  tab.click("Next page")
  expect names(tab) == ["14", "13", "12", "11", "10"]
  log_as(tab, "A")
  expect names(tab)[..2] == ["A", "39"]
}
