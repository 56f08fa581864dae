// The sheet that's printed for the rig.
import test_tabs { BrowserTab, css, open_tab }
import ./browsing { hole, listed, log_as, open_job, predicted }
import ./fixtures { checked_job, simple_job }
import ./job { Job }
import ./reading { Entry, Reading }

with test_tabs

// This is about the width of A4 or Letter paper, inside its margins.
const paper_width = 720

fn print(tab: BrowserTab) {
  tab.resize(paper_width, 1000)
  tab.set_printing(true)
}

fn expect_on_paper(tab: BrowserTab, targets: [Str]) {
  for target in targets {
    expect tab.is_visible(target)
    box = tab.bounding_box(target)
    expect box.width > 0.0 and box.height > 0.0 and 0.0 <= box.x <= F64(paper_width) - box.width
  }
}

fn expect_steps_on_paper(tab: BrowserTab, steps: List<Text>) {
  expect listed(tab) == steps
  for step in steps { expect_on_paper(tab, [css(".steps .words", text: step)]) }
}

test "the sheet has the list of what to add and remove, and the holes to find" {
  tab = open_tab("/")
  print(tab)
  expect_steps_on_paper(tab, [
    "Remove the 2.5 g trial weight from hole 1",
    "Add 2 g to hole 12",
    "Add 2 g to hole 14",
  ])
  expect_on_paper(tab, [
    css("#outcome", text: "That should leave 0.23 mm/s at 32°, within the limit."),
  ])
  expect_on_paper(tab, [hole(12), css("#hole-12 .tag"), css("#hole-5 .seated"), css("#dial")])
  expect tab.texts(css(".hole-number")) == List.filled_by(16, hole => "{hole + 1}")
}

test "the sheet says what the advice was worked out from" {
  tab = open_tab("/")
  print(tab)
  expect_on_paper(tab, ["First run size", "First run angle", "Trial run size", "Trial run angle"])
  expect_on_paper(tab, ["Trial weight", "In hole", "Comes off", "Angles run", "Limit"])
  expect_on_paper(tab, [css("#example"), css("#predicted")])
}

test "the sheet says that the trial weight is from the tray" {
  tab = open_tab("/")
  tab.type("From the tray", "3 g")
  print(tab)
  expect_on_paper(tab, ["Trial weight", css("p", text: "The 3 g trial weight is from the tray.")])
  expect not tab.is_visible("From the tray")
}

test "the sheet keeps steps that are drawn already, and has no ticks or controls" {
  var job = Job { ..simple_job(), limit: 0.1 }
  job.rotor.keep_trial(true)
  job.rotor.fit(7, 2.0)
  job.add_check(Reading { size: 1.5, angle: 90.0 })
  job.rotor.fit(9, 1.0)
  tab = open_job(job)
  screen_only = [
    css(".drawn"),
    css("#tray"),
    "The drawing matches",
    "New job",
    "Discard check run 1",
  ]
  expect screen_only.all(target => tab.is_visible(target))

  print(tab)
  expect not screen_only.any(target => tab.is_visible(target))
  expect_steps_on_paper(tab, ["Leave the 2 g trial weight in hole 4", "Add 1 g to hole 10"])
  expect_on_paper(tab, [css(".checks b", text: "1.50 mm/s at 90°")])
}

test "after a weak trial, the sheet asks for another and has no advice" {
  tab = open_job(Job { ..simple_job(), second: Entry { size: 4.9, angle: 14.0 } })
  print(tab)
  expect_on_paper(tab, [css("h2", text: "The trial barely changed the reading")])
  expect listed(tab).is_empty() and predicted(tab) == ""
}

test "a record is printed by itself, and the rig's sheet leaves the log out" {
  tab = open_job(checked_job())
  for name in ["T-7", "T-8"] { log_as(tab, name) }
  tab.click("Print T-7")
  print(tab)
  facts: List<Text> = [
    "T-7",
    "Mar 1, 2027, 9:00 AM",
    "12",
    "0.5 mm/s",
    "4.00 mm/s at 0°",
    "0.40 mm/s at 120°",
    "3 g in hole 7",
    "Balanced Each gram adds 1.4 mm/s, 5° counterclockwise of its hole.",
  ]
  expect tab.texts(css("dd")) == facts
  for fact in facts { expect_on_paper(tab, [css("dd", text: fact)]) }
  expect not [css("#disc"), css("#log"), "Close"].any(target => tab.is_visible(target))

  tab.set_printing(false)
  tab.click("Close")
  print(tab)
  expect tab.is_visible(css("#disc"))
  expect not tab.is_visible(css("#log")) and not tab.is_visible("Log this rotor")
}
