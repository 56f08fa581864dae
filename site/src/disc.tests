import test_tabs { BrowserTab, css }
import ./browsing { open_job }
import ./fixtures { simple_job }
import ./job { Job }
import ./reading { Entry }
import ./rotor { Grams, HoleCount }

with test_tabs

fn expect_clear_labels(tab: BrowserTab) {
  labels = tab.bounding_boxes(css(".angle"))
  expect labels.size == 12
  for tag in tab.bounding_boxes(css(".tag")) { expect not labels.any(it => it.overlaps(tag)) }
}

test "all round the ring, no tag covers an angle's label" {
  set_time_limit(120s)
  (count, mass) = each((HoleCount(16), Grams(2.0)), (HoleCount(12), Grams(999.99)))
  var job = simple_job()
  job.set_hole_count(count)
  for size in job.rotor.sizes() { job.rotor.stock(size, 0) }
  job.rotor.stock(mass, 1)

  // The trial weight canceled the vibration, so its like is advised for whichever hole that had.
  tab = open_job(Job { ..job, trial_mass: mass, second: Entry { size: 0.0, angle: 0.0 } })
  tab.resize(each(340, 1280), 800)
  for number in 1..=count {
    tab.type("In hole", "{number}")
    expect tab.count(css("#hole-{number} .tag")) == 1
    expect_clear_labels(tab)
  }
}
