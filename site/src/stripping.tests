// A trial only tells what its own weight did if no other is on the rotor.
import test_tabs { BrowserTab, css }
import ./browsing {
  enter_reading, expect_advice, hole, listed, open_job, place, record_as_suggested, shown_reading,
  weights_warning,
}
import ./fixtures { borrowing_job, small_job }
import ./job { Job }
import ./rotor { Grams, Rotor }
import ./reading { Degrees, Entry, Reading }

with test_tabs

const all_off = "Take every weight off the rotor, and run again with a heavier trial weight."
const trial_off = "Take the 0.5 g off, and run again with a heavier trial weight."

// The trial really read 10.6°, which is too small a change.
fn open_light_trial(angle: Degrees) -> BrowserTab {
  open_job(Job { ..small_job(), trial_mass: 0.5, second: Entry { size: 4.07, angle } })
}

fn open_with_weights_fitted() -> BrowserTab {
  tab = open_light_trial(16.0)
  record_as_suggested(tab, "1.34", "8.1")
  tab
}

fn has_both_weights(tab: BrowserTab) -> Bool {
  tab.is_visible("Hole 2, 0.25 g") and tab.is_visible("Hole 7, 2 g")
}

test "another trial has the fitted weights taken off, in one step of Undo" {
  tab = open_with_weights_fitted()
  tab.type("Trial run angle", "10.6")
  expect has_both_weights(tab) and tab.is_visible(all_off) and not tab.is_visible(trial_off)
  tab.click("Enter another trial")
  expect tab.count(css(".seated")) == 1 and tab.is_visible("Hole 10, blocked")
  expect tab.is_visible("0.25 g, 2 in the tray") and tab.is_visible("2 g, 2 in the tray")
  expect tab.value("In hole") == "3" and tab.is_visible(css(".runs p", text: weights_warning))

  tab.click("Undo")
  expect tab.value("Trial weight") == "0.5" and shown_reading(tab, "Trial run") == "4.07 at 10.6"
  expect tab.count(css(".checks li")) == 1
    and has_both_weights(tab)
    and not tab.is_visible(weights_warning)

  tab.click("Redo")
  tab.reload()
  expect tab.is_visible(weights_warning)
  tab.type("Trial weight", "1")
  enter_reading(tab, "Trial run", "4.27", "20.6")
  expect_advice(tab, "1.5", ["0.51", "0.13", "0.06"])
  expect listed(tab).filter(step => step.starts_with("Remove"))
    == ["Remove the 1 g trial weight from hole 4"]
  expect not tab.is_visible(weights_warning)
}

test "a check run's weights have to come off, even if they're no longer drawn" {
  tab = open_with_weights_fitted()
  for number in [2, 7] { tab.press_in(hole(number), "delete") }
  tab.type("Trial run angle", "10.6")
  expect tab.is_visible(all_off)
  tab.click("Enter another trial")
  expect tab.is_visible(weights_warning)
}

test "with no other weight on, only the trial weight has to come off" {
  tab = open_light_trial(10.6)
  tab.click(each("Comes off", "Stays on"))
  expect tab.is_visible(trial_off) and not tab.is_visible(all_off)
  tab.click("Enter another trial")
  expect tab.value("Trial weight") == "" and not tab.is_visible(weights_warning)
}

test "once weights have been taken off, the warning comes back for each trial of that job" {
  tab = open_light_trial(10.6)
  place(tab, "1 g", 1)
  tab.click("Enter another trial")
  expect tab.is_visible(weights_warning)
  tab.type("Trial weight", "0.5")
  enter_reading(tab, "Trial run", "4.07", "10.6")
  expect not tab.is_visible(weights_warning) and tab.is_visible(trial_off)
  tab.click("Enter another trial")
  expect tab.is_visible(weights_warning)
  tab.click("New job")
  expect not tab.is_visible(weights_warning)
}

test "changing Holes only leaves the warning if it leaves a trial to run" {
  (count, notice, warns) = each(
    ("3", "The trial's hole is gone, so its reading was cleared. Undo brings it back.", true),
    ("16", "The holes were cleared for the new ring. Undo brings them back.", false),
  )

  tab = open_job(small_job())
  record_as_suggested(tab, "1.4", "120")
  tab.type("Holes", count)
  expect tab.count(css(".checks li")) == 0 and tab.is_visible(notice)
  expect tab.is_visible(weights_warning) == warns
  tab.type("Trial run size", "")
  expect tab.is_visible(weights_warning) == warns
}

// How the page has been told of a weight besides the trial weight.
type Told = not_at_all | by_drawing | by_last_run | by_earlier_run

// The ways that a job with a good trial can come to need another.
type Loss = weak_reading | started_again | size_cleared | angle_cleared | hole_gone

fn job_with_a_weight(told: Told, stays_on: Bool) -> Job {
  var job = small_job()
  job.rotor.keep_trial(stays_on)
  if told is not :not_at_all { job.rotor.fit(0, 1.0) }
  if told is :by_drawing { return job }
  job.add_check(Reading { size: 5.5, angle: 0.0 })
  job.rotor.clear(0)
  if told is :by_earlier_run { job.add_check(Reading { size: 4.0, angle: 0.0 }) }
  job
}

test "however a trial comes to be asked for, any other weights are to come off first" {
  set_time_limit(120s)
  (told, loss) = (Told.all[each(0..Told.all.size)], Loss.all[each(0..Loss.all.size)])
  tab = open_job(job_with_a_weight(told, each(false, true)))
  expect not tab.has_text(css("main"), "Take every weight off")
  match loss {
    :weak_reading | :started_again => {
      enter_reading(tab, "Trial run", "4.1", "1")
      if loss is :started_again { tab.click("Enter another trial") }
    }
    :size_cleared => tab.type("Trial run size", "")
    :angle_cleared => tab.type("Trial run angle", "")
    :hole_gone => {
      tab.type("Holes", "3")
      tab.type("In hole", "1")
    }
  }

  expect tab.is_visible(
    if loss is :weak_reading {
      "The trial barely changed the reading"
    } else {
      "Now fit a trial weight"
    }
  )
  expect tab.has_text(css("main"), "Take every weight off") == (told is not :not_at_all)
}

test "a trial that's run again under a check run is followed by that run's weights" {
  note = "Afterward, put back the last check run's weights. The advice goes on from there."
  told = each(Told.by_drawing, Told.by_last_run)
  tab = open_job(job_with_a_weight(told, false))
  tab.type("Trial run size", "")
  expect tab.is_visible(weights_warning) and tab.is_visible(note) == (told is :by_last_run)
}

test "a job that's told to stop borrowing is told that its weights come off" {
  var job = borrowing_job()
  job.rotor.fit(8, 2.0)
  job.add_check(Reading { size: 9.0, angle: 9.0 })
  expect open_job(job).has_text(css("#in-doubt"), "For a trial, all the weights have to come off.")
}

test "the largest rotor is stripped of all its weights" {
  var job = Job { ..small_job(), rotor: Rotor(48), second: Entry { size: 4.1, angle: 1.0 } }
  job.rotor.move_trial(3)
  for size in 1..=10 { job.rotor.stock(Grams.units(100 * size), 99) }
  for hole in 0..48 { job.rotor.fit(hole, Grams.units(100 + hole % 10 * 100)) }
  for _ in 0..50 { job.add_check(Reading { size: 1.0, angle: 0.0 }) }
  tab = open_job(job)
  expect tab.count(css(".seated")) == 48
  tab.click("Enter another trial")
  expect tab.count(css(".seated")) == 0 and tab.is_visible("10 g, 99 in the tray")
  expect tab.is_visible(weights_warning)
}
