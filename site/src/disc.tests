import test_tabs { BrowserTab, css }
import ./browsing { hole, listed, open_job, place }
import ./fixtures { simple_job }
import ./job { Job }
import ./reading { Entry, Reading }
import ./rotor { Grams, HoleCount }

with test_tabs

fn expect_clear_labels(tab: BrowserTab) {
  labels = tab.bounding_boxes(css(".angle"))
  expect labels.size == 12
  for tag in tab.bounding_boxes(css(".tag")) { expect not labels.any(it => it.overlaps(tag)) }
}

test "all round the ring, no tag covers an angle's label" {
  set_time_limit(120s)
  (count, mass) = each((HoleCount(16), Grams(2.0)), (HoleCount(12), Grams(999.99)))
  var job = simple_job()
  job.set_hole_count(count)
  for size in job.rotor.sizes() { job.rotor.stock(size, 0) }
  job.rotor.stock(mass, 1)
  job.rotor.stock(0.25, 1)

  // The trial weight canceled the vibration, so its like is advised for whichever hole that had.
  tab = open_job(Job { ..job, trial_mass: mass, second: Entry { size: 0.0, angle: 0.0 } })
  tab.resize(each(340, 1280), 800)
  for number in 1..=count {
    tab.type("In hole", "{number}")
    expect tab.count(css("#hole-{number} .tag")) == 1
    expect_clear_labels(tab)

    // A weight that's in its way gives the hole a second tag.
    place(tab, "0.25 g", number)
    expect tab.count(css("#hole-{number} .tag")) == 2
    expect_clear_labels(tab)
    tab.click("Undo")
  }
}

test "a weight to remove is marked until it's off the drawing" {
  var job = Job { ..simple_job(), limit: 0.2 }
  job.rotor.fit(6, 2.0)
  job.rotor.fit(7, 1.0)
  job.add_check(Reading { size: 1.5, angle: 210.0 })
  tab = open_job(job)
  expect listed(tab) == ["Remove 1 g from hole 8"]
  expect tab.texts(css("#hole-8 .unwanted .tag")) == ["−1"] and tab.count(css(".advised")) == 1
  tab.press_in(hole(8), "delete")
  expect listed(tab) == ["Remove 1 g from hole 8"] and tab.count(css(".advised")) == 0
}

test "a hole whose weight is swapped shows both steps" {
  tab = open_job(Job { ..simple_job(), limit: 1.0 })
  expect tab.texts(css(".tag")) == ["+2"] and tab.count(css(".unwanted")) == 0
  place(tab, "1 g", 7)
  expect tab.texts(css("#hole-7 .unwanted .tag")) == ["−1", "+2"]
}
