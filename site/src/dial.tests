import test_tabs { BrowserTab, css, open_tab }
import ./browsing { open_job, points_to, predicted, record_as_suggested }
import ./fixtures { simple_job }
import ./job { Job }
import ./reading { Entry }

with test_tabs

// The rings of this job's dial go up to 5, so each mm/s is 36.8 units of the drawing.
test "the arrows go from the first reading, by way of each weight, to the prediction" {
  var job = simple_job()
  job.rotor.fit(6, 2.0)
  job.rotor.fit(9, 1.0)
  tab = open_job(job)
  expect tab.texts(css(".ring-size")) == ["1", "2", "3", "4", "5"]
  expect points_to(tab, ".bare", 0.0, -147.2)
  expect points_to(tab, ".effect.tone-1", 0.0, -36.8)
  expect points_to(tab, ".effect.tone-0", -55.2, -36.8)
  expect points_to(tab, ".predicted", -55.2, -36.8)
  expect predicted(tab) == "1.80 mm/s at 304°"
  expect tab.is_visible("55% below the first run")
}

test "zooming in makes the prediction and the limit fill the dial" {
  var job = Job { ..simple_job(), limit: 1.2 }
  job.rotor.fit(6, 2.0)
  tab = open_job(job)
  expect tab.attribute(css(".limit"), "r") == "44.2" and tab.is_visible("Balanced")
  tab.click("Zoom in")
  expect tab.texts(css(".ring-size")) == ["0.5", "1", "1.5", "2"]
  expect points_to(tab, ".predicted", 0.0, -92.0)
  expect tab.attribute(css(".limit"), "r") == "110.4"
}

test "the dial is numbered the way that the meter counts" {
  var job = Job {
    ..simple_job(),
    direction: :against_holes,
    second: Entry { size: 5.0, angle: 323.1 },
  }

  job.rotor.keep_trial(true)
  tab = open_job(job)
  expect tab.texts(css(".angle"))[..3] == ["0°", "330°", "300°"]
  expect points_to(tab, ".predicted", 110.4, -147.2)
  expect predicted(tab) == "5.00 mm/s at 323°" and tab.is_visible("25% above the first run")
}

test "a weak trial is plotted, but nothing is predicted from it" {
  tab = open_job(Job { ..simple_job(), second: Entry { size: 4.1, angle: 2.0 } })
  expect tab.count(css(".mark")) == 2
  expect tab.count(css(".predicted")) == 0 and predicted(tab) == ""
}

test "the two runs are marked where they were measured" {
  tab = open_job(simple_job())
  expect tab.texts(css(".mark text")) == ["First run", "Trial run"]
  expect tab.attribute(css(".mark:nth-of-type(1) circle"), "transform") == "translate(0.0 -147.2)"
  expect tab.attribute(css(".mark:nth-of-type(2) circle"), "transform") == "translate(110.5 -147.1)"
}

test "the trace shrinks with the vibration" {
  var job = simple_job()
  job.rotor.fit(6, 2.0)
  tab = open_job(job)
  expect points_to(tab, ".before", 0.0, -22.0) and points_to(tab, ".now", 0.0, -5.5)
}

fn expect_clear_figures(tab: BrowserTab) {
  labels = tab.bounding_boxes(css(".mark text"))
  expect labels.size == 2
  for figure in tab.bounding_boxes(css(".ring-size")) {
    expect not labels.any(label => label.overlaps(figure))
  }
}

test "after a check run on the example, no label covers a ring's figure" {
  tab = open_tab("/")
  tab.resize(each(340, 1280), 800)
  record_as_suggested(tab, "12", "100")
  expect tab.texts(css(".ring-size")) == ["5", "10", "15", "20"]
  expect_clear_figures(tab)
}

test "as the runs pass over the rings' figures, their labels keep clear of them" {
  set_time_limit(120s)
  (first, second) = each(("4.9", "2"), ("30000", "99999"))
  tab = open_job(simple_job())
  tab.resize(each(340, 1280), 800)
  tab.type("First run size", first)
  tab.type("Trial run size", second)
  for degrees in -60..=30 by 15 {
    tab.type("First run angle", "{degrees}")
    tab.type("Trial run angle", "{-30 - degrees}")
    expect_clear_figures(tab)
  }
}
