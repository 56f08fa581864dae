import test_tabs { BrowserTab, css }
import ./browsing { enter_check, listed, open_job, place, record_as_suggested }
import ./fixtures { simple_job }
import ./job { Job }

with test_tabs

test "after the list is followed at the rig alone, its weight and hole aren't advised again" {
  tab = open_job(Job { ..simple_job(), limit: 1.0 })
  expect listed(tab).last() == "Add 2 g to hole 7"
  record_as_suggested(tab, "3", "0")
  expect listed(tab) == ["Add 1 g to hole 6", "Add 1 g to hole 8"]

  // The prediction was 0.998, so the run missed it by just over half of the first.
  expect tab.texts(css(".checks li"))
    == ["3.00 mm/s at 0° with 1 weight on Stray The prediction was 1.00 mm/s at 0°."]
}

// These are the steps that take the drawing for the real rotor.
type Reliance = check_run | new_job

fn begin(tab: BrowserTab, step: Reliance) {
  if step is :new_job { return tab.click("New job") }
  enter_check(tab, "3", "0")
}

test "the page never guesses whether the drawing or the list was followed" {
  set_time_limit(120s)
  step = each(Reliance.check_run, Reliance.new_job)
  sketched = each(0, 2)
  follows_list = each(true, false)
  tab = open_job(Job { ..simple_job(), limit: 1.0 })
  for number in 1..=sketched { place(tab, "1 g", number) }

  // The list has just the 2 g.
  (light, heavy) = if follows_list { (0, 1) } else { (sketched, 0) }
  begin(tab, step)
  tab.click(if follows_list { "As suggested" } else { "As drawn" })
  match step {
    :check_run => expect tab.texts(css(".checks small"))
      == [["with no weights on", "with 1 weight on", "with 2 weights on"][light + heavy]]
    :new_job => {
      if light + heavy > 0 { tab.click("Stay on the rotor") }
      expect tab.is_visible("1 g, {2 - light} in the tray")
      expect tab.is_visible("2 g, {1 - heavy} in the tray")
      expect tab.is_focused("First run size")
    }
  }
}

test "the question spells out both answers, and Cancel loses nothing" {
  step = each(Reliance.check_run, Reliance.new_job)
  var job = Job { ..simple_job(), limit: 3.0 }
  job.rotor.keep_trial(true)
  tab = open_job(job)
  begin(tab, step)
  expect tab.texts(css("dialog p"))[1..] == [
    "Drawn: the 2 g trial weight in hole 4",
    "Suggested: the 2 g trial weight in hole 4, 2 g in hole 8",
  ]
  tab.click("Cancel")
  expect tab.count(css("dialog")) == 0 and tab.is_disabled("Undo")
  expect tab.value("Check run size") == if step is :check_run { "3" } else { "" }
}
