import test_tabs { BrowserTab, css }
import ./browsing {
  chosen_title, enter_check, enter_reading, hole, listed, offer_labels, offer_titles, open_job,
  pick_offer, place, predicted,
}
import ./fixtures { simple_job }
import ./job { Job }
import ./reading { Entry, Reading }

with test_tabs

// The page expects 1.00 at 0° from this rotor, but the run shows 1.5 at 90°.
fn open_checked_job() -> BrowserTab {
  tab = open_job(Job { ..simple_job(), limit: 0.2 })
  place(tab, "2 g", 7)
  tab.type("Check run size", "1.5")
  expect tab.is_disabled("Record with 1 weight on")
  tab.type("Check run angle", "90")
  tab.press("enter")
  tab.click("As drawn")
  tab
}

test "the advice goes on from a check run, and leaves the fitted weight alone" {
  tab = open_checked_job()
  expect tab.texts(css(".checks b")) == ["1.50 mm/s at 90°"]
  expect predicted(tab) == "1.50 mm/s at 90°"
  expect offer_titles(tab) == ["1 change"] and listed(tab) == ["Add 1 g to hole 10"]
  expect tab.value("Check run size") == "" and tab.is_disabled("Record with 1 weight on")
}

test "the trial can't be moved under a check run, until that's discarded" {
  tab = open_checked_job()
  expect tab.is_disabled("In hole") and tab.is_disabled("Trial weight")
  tab.click("Discard check run 1")
  expect predicted(tab) == "1.00 mm/s at 0°" and not tab.is_disabled("In hole")
}

test "a trial weight that was off for the check run has to go back on" {
  tab = open_checked_job()
  tab.click("Stays on")
  expect predicted(tab) == "4.50 mm/s at 90°"
  expect listed(tab).has("Add the 2 g trial weight to hole 4")
  expect not listed(tab).any(step => step.starts_with("Leave"))
}

test "another trial discards the check runs that were made with the old one" {
  tab = open_checked_job()
  enter_reading(tab, "Trial run", "4", "0")
  expect tab.count(css(".checks li")) == 1
  tab.click("Enter another trial")
  expect tab.count(css(".checks li")) == 0

  // Each gram now adds 0.75, and the 2 g has gone from hole 7.
  tab.type("Trial weight", "4")
  enter_reading(tab, "Trial run", "5", "36.9")
  expect predicted(tab) == "4.00 mm/s at 0°"
  place(tab, "2 g", 7)
  expect predicted(tab) == "2.50 mm/s at 0°"
}

test "a weight that can't stay is listed for removal, and isn't counted as a change" {
  tab = open_checked_job()
  tab.press_in(hole(7), "delete")
  tab.click("Block a hole")
  tab.click(hole(7))

  // Without the 2 g it's 3.35 at 27°, and 2 g in hole 8 takes off 3 at 30°.
  tab.type("Limit", "0.5")
  expect chosen_title(tab) == "1 change"
  expect listed(tab) == ["Remove 2 g from hole 7", "Add 2 g to hole 8"]
}

test "the check run that's discarded is the one that was pressed" {
  var job = Job { ..simple_job(), direction: :against_holes }
  job.add_check(Reading { size: 1.0, angle: 10.0 })
  job.add_check(Reading { size: 2.0, angle: 20.0 })
  job.add_check(Reading { size: 3.0, angle: 30.0 })
  tab = open_job(job)
  tab.click("Discard check run 2")
  expect tab.texts(css(".checks b")) == ["1.00 mm/s at 10°", "3.00 mm/s at 30°"]
  expect predicted(tab) == "3.00 mm/s at 30°"
}

test "a check run that meets the limit goes back to the recommendation, which is to stop" {
  tab = open_job(Job { ..simple_job(), limit: 0.9 })
  pick_offer(tab, "1 weight")
  tab.click("Fit on the drawing")
  enter_check(tab, "0.9", "90")
  expect offer_titles(tab)[..2] == ["No changes", "1 change"]
  expect chosen_title(tab) == "No changes" and listed(tab).is_empty()
}

test "a check run that's just over the limit isn't called balanced" {
  var job = Job { ..simple_job(), unit: :microns, limit: 10.0 }
  (job.first, job.second) = (Entry { size: 120.0, angle: 0.0 }, Entry { size: 150.0, angle: 36.9 })
  job.add_check(Reading { size: 10.4, angle: 90.0 })
  tab = open_job(job)
  expect tab.texts(css("#verdict")) == ["Over the 10 limit"]
  expect tab.texts(css(".checks b:not(.success)")) == ["10.4 µm at 90°"]
}

test "when one of two like weights is lost, the other is left where it is" {
  var job = Job { ..simple_job(), limit: 0.2 }
  job.rotor.fit(0, 1.0)
  job.rotor.fit(6, 1.0)
  job.add_check(Reading { size: 1.5, angle: 0.0 })
  tab = open_job(job)
  tab.press_in(hole(1), "delete")
  tab.click("Edit tray")
  tab.type("How many of 1 g", "0")
  tab.click("Done")

  // The gram in hole 1 was all of the 1.5, so the rotor is balanced without it.
  expect listed(tab) == ["Remove 1 g from hole 1"] and tab.is_disabled("The drawing matches")
}

test "a check run that's been typed outlasts a correction to an earlier run" {
  tab = open_job(simple_job())
  enter_reading(tab, "Check run", "1.5", "90")
  field =
    each("First run size", "First run angle", "Trial weight", "Trial run size", "Trial run angle")
  tab.type(field, "")
  tab.type(field, "37")
  expect tab.value("Check run size") == "1.5" and tab.value("Check run angle") == "90"
}

test "a check run that's been typed isn't carried over to the next rotor" {
  tab = open_job(simple_job())
  tab.type("Check run size", "1.5")
  tab.click("New job")
  tab.click("As drawn")
  for field in ["First run size", "First run angle", "Trial weight"] { tab.type(field, "2") }
  for field in ["In hole", "Trial run size", "Trial run angle"] { tab.type(field, "5") }
  expect tab.value("Check run size") == ""
}

test "the first suggestion is only called No changes if it has no work in it" {
  var job = Job { ..simple_job(), limit: 5.0 }
  job.rotor.fit(6, 2.0)
  job.add_check(Reading { size: 0.9, angle: 0.0 })

  tab = open_job(job)
  expect offer_labels(tab)[0] == "No changes 0.90 mm/s"
  place(tab, "1 g", 2)
  expect offer_labels(tab)[0] == "No changes 0.90 mm/s"
  tab.click("Undo")

  tab.click("Stays on")
  expect offer_labels(tab)[0] == "Required only 3.13 mm/s"
  expect listed(tab) == ["Add the 2 g trial weight to hole 4"]
  tab.click("Undo")

  tab.press_in(hole(7), "delete")
  tab.click("Block a hole")
  tab.click(hole(7))
  expect offer_labels(tab)[0] == "Required only 3.90 mm/s"
  expect listed(tab) == ["Remove 2 g from hole 7"]
}
