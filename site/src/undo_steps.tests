import test_tabs
import ./browsing { expect_advice, open_job, pick_offer, shown_reading, type_small_job }
import ./fixtures { small_job }

with test_tabs

test "Undo brings back a reading that was typed over" {
  tab = type_small_job()
  if each(true, false) { pick_offer(tab, "3 weights") }
  tab.type("Trial run size", "0.4")
  tab.click("Undo")
  expect shown_reading(tab, "Trial run") == "5 at 36.9"
  expect_advice(tab, "1.5", ["0.50", "0.13", "0.06"])
  tab.click("Redo")
  expect shown_reading(tab, "Trial run") == "0.4 at 36.9"
}

test "a run's size and its angle are separate steps" {
  tab = type_small_job()
  tab.click("Undo")
  expect shown_reading(tab, "Trial run") == "5 at "
}

// Every field whose text is part of the job.
table Field   | label: Str {
  first_size  | "First run size"
  first_angle | "First run angle"
  trial_mass  | "Trial weight"
  trial_size  | "Trial run size"
  trial_angle | "Trial run angle"
  limit       | "Limit"
  count       | "How many of 1 g"
}

test "Undo and Redo go a visit at a time, whichever field follows which" {
  set_time_limit(120s)
  (one, other) = (Field.all[each(0..Field.all.size)], Field.all[each(0..Field.all.size)])
  tab = open_job(small_job())
  var saves = [tab.stored(:unsent, "job")].list()
  for (field, text) in [(one, "12"), (other, "34")] {
    if field is :count { tab.click("Edit tray") }
    tab.type(field.label, text)
    if field is :count { tab.click("Done") } else if one == other { tab.press("tab") }
    saves.push(tab.stored(:unsent, "job"))
  }

  for save in saves.reversed()[1..] {
    tab.click("Undo")
    expect tab.stored(:unsent, "job") == save
  }

  expect tab.is_disabled("Undo")
  for save in saves[1..] {
    tab.click("Redo")
    expect tab.stored(:unsent, "job") == save
  }
}
