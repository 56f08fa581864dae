import test_tabs { BrowserTab, css, role }
import ./browsing {
  chosen_title, enter_reading, hole, listed, offer_figures, offer_labels, offer_titles, open_job,
  pick_offer, place, predicted,
}
import ./fixtures { simple_job, small_job }
import ./job { Job }
import ./reading { Entry }
import ./rotor { HoleCount }

with test_tabs

// 2 g in hole 7 leaves 1 mm/s, and the two half grams, 60° to either side, take 0.75 off that.
fn fine_job() -> Job {
  var job = Job { ..simple_job(), limit: 0.4 }
  job.rotor.stock(1.0, 0)
  job.rotor.stock(0.5, 2)
  job
}

test "the fewest weights that meet the limit are chosen, and fitting them does what was said" {
  tab = open_job(fine_job())
  expect offer_titles(tab) == ["1 weight", "2 weights", "3 weights"]
  expect offer_figures(tab) == ["1.00 mm/s", "0.51 mm/s", "0.25 mm/s"]
  expect listed(tab) == [
    "Remove the 2 g trial weight from hole 4",
    "Add 0.5 g to hole 5",
    "Add 2 g to hole 7",
    "Add 0.5 g to hole 9",
  ]
  expect tab.texts(css(":is(#hole-5, #hole-7, #hole-9) .tag")) == ["+0.5", "+2", "+0.5"]
  expect tab.count(css(".tag")) == 3 and tab.texts(css(".offer .success")) == ["0.25 mm/s"]
  expect tab.is_visible("That should leave 0.25 mm/s at 0°, within the limit.")
  expect tab.is_visible("The exact correction is 2.66 g in hole 7.")

  tab.click("Fit on the drawing")
  expect predicted(tab) == "0.25 mm/s at 0°" and tab.is_visible("Balanced")
  expect tab.is_disabled("The drawing matches") and tab.is_disabled("0.5 g, 0 in the tray")
  expect tab.count(css(".drawn")) == 3 and tab.count(css(".tag")) == 0
  expect tab.is_visible("The exact correction is 2.66 g in hole 7.")
}

test "a simpler suggestion can be picked, and is the default if it's good enough" {
  tab = open_job(fine_job())
  pick_offer(tab, "1 weight")
  expect listed(tab) == ["Remove the 2 g trial weight from hole 4", "Add 2 g to hole 7"]
  expect tab.is_visible("That should leave 1.00 mm/s at 0°, over the limit.")
  expect listed(open_job(Job { ..fine_job(), limit: 1.0 })).size == 2
}

test "a weight in the wrong hole is listed for removal, before it's needed again" {
  tab = open_job(Job { ..fine_job(), limit: 1.0 })
  place(tab, "2 g", 2)
  expect listed(tab)
    == ["Remove 2 g from hole 2", "Remove the 2 g trial weight from hole 4", "Add 2 g to hole 7"]
  expect tab.count(css(".drawn")) == 0
}

test "the list follows the trial weight's switch, and steers round a blocked hole" {
  tab = open_job(Job { ..fine_job(), limit: 3.0 })
  tab.click("Stays on")
  expect listed(tab) == ["Leave the 2 g trial weight in hole 4", "Add 2 g to hole 8"]
  tab.click("Block a hole")
  tab.click(hole(8))
  expect listed(tab) == ["Leave the 2 g trial weight in hole 4", "Add 2 g to hole 9"]
  expect tab.is_visible("That should leave 2.53 mm/s at 9°, within the limit.")
}

test "with an empty tray it says so, and still deals with the trial weight" {
  var job = simple_job()
  for mass in job.rotor.sizes() { job.rotor.stock(mass, 0) }
  tab = open_job(job)
  expect listed(tab) == ["Remove the 2 g trial weight from hole 4"]
  expect tab.has_text(
    css("#outcome"),
    "4.00 mm/s at 0°. Nothing in the tray would reliably lower it",
  )
}

test "a rotor that's already within the limit needs no weights" {
  tab = open_job(Job { ..simple_job(), limit: 4.0 })
  expect chosen_title(tab) == "No weights"
}

test "a rotor that was still only has its trial weight removed" {
  tab = open_job(small_job())
  expect tab.is_visible("Same as the first run") and tab.count(css("#ideal")) == 1
  enter_reading(tab, "First run", "0", "0")
  enter_reading(tab, "Trial run", "3", "90")
  expect tab.is_visible("The first run was still") and tab.count(css("#ideal")) == 0
  expect offer_labels(tab) == ["No weights 0.000 mm/s"]
  expect listed(tab) == ["Remove the 2 g trial weight from hole 4"]
  expect tab.is_visible("That should leave 0.000 mm/s, within the limit.")
}

test "there's no advice after a weak trial" {
  tab = open_job(Job { ..simple_job(), second: Entry { size: 4.9, angle: 14.0 } })
  expect tab.count(role(:tab)) == 0 and listed(tab).is_empty() and tab.count(css(".tag")) == 0
  tab.type("Trial run angle", "15")
  expect tab.count(role(:tab)) > 0
}

test "a new reading goes back to the recommended suggestion" {
  tab = open_job(fine_job())
  pick_offer(tab, "1 weight")
  (field, number) = each(("Trial run angle", "37"), ("First run angle", "0.1"))
  tab.type(field, number)
  expect chosen_title(tab) == "3 weights"
}

test "if no suggestion meets the limit, the closest is shown with what else to try" {
  tab = open_job(Job { ..fine_job(), limit: 0.1 })
  expect tab.texts(css("#outcome")) == [
    "That should leave 0.25 mm/s at 0°, over the limit. Add other sizes to the tray, or fit these and go on from a check run.",
  ]
  tab.type("Limit", "")
  expect tab.texts(css("#outcome")) == ["That should leave 0.25 mm/s at 0°."]
}

test "a weight whose gain the meter can't show isn't listed" {
  var job = Job { ..simple_job(), first: Entry { size: 400.0, angle: 0.0 } }
  job.second = Entry { size: 500.0, angle: 36.9 }

  // Each gram adds 0.6 mm/s, and the meter shows whole numbers.
  job.trial_mass = 500.0
  for mass in job.rotor.sizes() { job.rotor.stock(mass, 0) }
  job.rotor.stock(0.5, 1)
  tab = open_job(job)
  expect chosen_title(tab) == "No weights"
  expect listed(tab) == ["Remove the 500 g trial weight from hole 4"]
}

test "on a ring of 48 holes, a weight's tag doesn't sit on the next hole" {
  var job = simple_job()
  job.set_hole_count(48)
  job.rotor.stock(1.0, 0)
  tab = open_job(job)
  expect listed(tab).last() == "Add 2 g to hole 16"
  expect tag_distance(tab, 16) < tag_distance(tab, 15)
}

test "all round any ring, a tag is nearer to its own hole than to the next" {
  set_time_limit(120s)
  count = each(HoleCount(24), HoleCount(48))
  var job = simple_job()
  job.set_hole_count(count)
  job.rotor.stock(1.0, 0)

  // The trial weight canceled the vibration, so the 2 g is advised for whichever hole that had.
  tab = open_job(Job { ..job, second: Entry { size: 0.0, angle: 0.0 } })
  tab.resize(each(340, 1280), 800)
  for number in 2..count by count / 8 {
    tab.type("In hole", "{number}")
    own = tag_distance(tab, number)
    expect own < tag_distance(tab, number - 1) and own < tag_distance(tab, number + 1)
  }
}

// How far the only tag is from a hole, center to center.
fn tag_distance(tab: BrowserTab, number: Int) -> F64 {
  (a, b) = (tab.bounding_box(css(".tag")), tab.bounding_box(hole(number)))
  (a.x - b.x + (a.width - b.width) / 2.0).hypot(a.y - b.y + (a.height - b.height) / 2.0)
}
