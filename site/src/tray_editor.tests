import test_tabs { BrowserTab, css }
import ./browsing {
  enter_reading, expect_advice, listed, offer_titles, open_job, open_tray_trial, pick_offer, place,
  record_as_suggested,
}
import ./fixtures { simple_job, small_job }
import ./job { Job }

with test_tabs

test "suggestions follow what's put in the tray, and what's taken out" {
  tab = open_job(Job { ..simple_job(), limit: 0.1 })
  tab.click("Edit tray")
  tab.type("Another weight", "2.67")
  tab.click("Add")
  expect tab.value("How many of 2.67 g") == "1" and tab.value("Another weight") == ""
  tab.click("Done")
  expect listed(tab)[1..] == ["Add 2.67 g to hole 7"]

  tab.click("Edit tray")
  tab.type("How many of 2.67 g", "0")
  tab.click("Remove the 1 g size")
  tab.click("Done")
  expect listed(tab)[1..] == ["Add 2 g to hole 7"]
  expect tab.texts(css(".bin b")) == ["2 g", "2.67 g", "Block"]
}

test "a count that's typed is kept if the dialog is closed by Escape" {
  tab = open_job(simple_job())
  tab.click("Edit tray")
  tab.type("How many of 2 g", "0")
  tab.press("escape")
  expect tab.is_visible("2 g, 0 in the tray")
}

test "a size that's on the rotor can't be removed, and a count can't be negative" {
  tab = open_job(simple_job())
  place(tab, "1 g", 1)
  tab.click("Edit tray")
  expect tab.texts(css("tbody td:nth-child(3)")) == ["1", "0"]
  tab.click("Remove the 1 g size")
  expect tab.is_visible("Take the weights of that size off the rotor first.")
  tab.type("How many of 1 g", "-3")
  tab.press("tab")
  expect tab.value("How many of 1 g") == "1"
  tab.type("Another weight", "1")
  tab.press("enter")
  expect tab.value("How many of 1 g") == "2"
}

test "an eleventh size is refused, and is no step of Undo" {
  tab = open_job(small_job())
  tab.click("Edit tray")
  for mass in ["4", "6", "7", "8", "9"] {
    expect not tab.is_visible("The tray has room for 10 sizes.")
    tab.type("Another weight", mass)
    tab.click("Add")
  }

  expect tab.is_visible("The tray has room for 10 sizes.")
  tab.click("Done")
  tab.click("Undo")
  expect tab.texts(css(".bin b"))[5..].list() == ["4 g", "5 g", "6 g", "7 g", "Block"]
}

test "wherever the trial weight is, the editor has each of the tray's weights counted once" {
  set_time_limit(120s)
  (is_from_tray, stays_on, drawn) = (each(false, true), each(false, true), each(0..3))
  var job = simple_job()
  job.rotor.stock(2.0, each(1, 2, 3))
  if is_from_tray { job.take_tray_trial(2.0) }
  job.rotor.keep_trial(stays_on)
  if drawn > job.rotor.in_tray(2.0) { return }
  for hole in 0..drawn { job.rotor.fit(hole, 2.0) }
  job.rotor.fit(11, 1.0)
  tab = open_job(job)
  tab.click("Edit tray")
  words = tab.texts(css("dialog p")).join(" ")

  // If it's from the tray and comes off, it may be any of the 2 g that are drawn, or none of them.
  is_surely_loose = is_from_tray and not stays_on and drawn == 0
  is_never_loose = not is_from_tray or stays_on
  expect words.contains("Count the 2 g trial weight") == is_surely_loose
  expect words.contains("Don't count the trial weight.") == is_never_loose
  expect words.contains("the tray's weights that the drawing doesn't show, wherever they are now")
}

test "a trial weight from the tray is counted there, or on the rotor while it stays on" {
  tab = open_tray_trial("3 g")
  tab.click("Edit tray")
  expect tab.has_text(css("dialog"), "Count the 3 g trial weight, since it comes back to the tray.")
  tab.click("Done")
  tab.click("Stays on")
  tab.click("Edit tray")
  expect tab.has_text(css("dialog"), "Don't count the trial weight.")
  expect tab.texts(css("dialog td:nth-child(3)")) == ["0", "0", "0", "0", "1", "0"]
  expect tab.value("How many of 3 g") == "0"
  tab.click("Remove the 3 g size")
  expect tab.is_visible("Take the weights of that size off the rotor first.")
}

// The counts in the tray and on the rotor.
fn row_of_3_g(tab: BrowserTab) -> (Text, Text) {
  (tab.value("How many of 3 g"), tab.texts(css("dialog td:nth-child(3)"))[4])
}

test "a trial weight from the tray isn't counted once it's bolted on as a weight" {
  tab = open_tray_trial("3 g")
  enter_reading(tab, "Trial run", "6.02", "48.4")
  tab.click("Edit tray")
  expect tab.has_text(css("dialog"), "Count the 3 g trial weight") and row_of_3_g(tab) == ("1", "0")
  tab.click("Done")
  if each(true, false) {
    record_as_suggested(tab, "4.5", "90")
    expect_advice(tab, "1.5", ["2.42", "0.70", "0.05"])
    for title in offer_titles(tab) {
      pick_offer(tab, title)
      expect not listed(tab).any(step => step.starts_with("Add 3 g"))
    }
  } else {
    tab.click("Fit on the drawing")
  }

  expect tab.is_visible("Hole 7, 3 g")
  tab.click("Edit tray")
  expect row_of_3_g(tab) == ("0", "1") and not tab.has_text(css("dialog"), "trial weight")
}
