// Check runs that are far from their predictions.
import test_tabs { css, open_tab }
import ./advice { suggest }
import ./browsing { offer_figures, record_as_suggested }
import ./fixtures { borrowing_job, is_about, simple_job }
import ./job { Job }
import ./reading { Amplitude, Degrees, Entry, Reading }
import ./response { first_stray, missed_prediction }

test "a job with its own trial marks a stray run, and goes on advising with a warning"
    with test_tabs {
  tab = open_tab("/")
  expect tab.count(css("#stray")) == 0
  record_as_suggested(tab, "12", "100")
  expect tab.texts(css(".stray")) == ["Stray The prediction was 0.23 mm/s at 32°."]
  expect offer_figures(tab) == ["3.39 mm/s", "2.69 mm/s", "1.42 mm/s"]
  expect tab.has_text(
    css(`#stray:has(+ [aria-label="Suggestions"])`),
    "check the holes that the weights are in, the speed, and “Angles run”.",
  )

  tab.click("Discard check run 1")
  expect tab.count(css("#stray, .stray")) == 0
}

test "each run is held against the one before it, with the weights that have moved since" {
  var job = simple_job()
  job.rotor.fit(6, 2.0)
  job.add_check(Reading { size: 2.9, angle: 0.0 })
  job.add_check(Reading { size: 4.8, angle: 0.0 })
  expect first_stray(job) is none

  // Without the 2 g, it should go up by 3.
  job.rotor.clear(6)
  job.add_check(Reading { size: 4.8, angle: 0.0 })
  job.add_check(Reading { size: 4.8, angle: 0.0 })
  expect first_stray(job) == 2 and missed_prediction(job, 3) is none
  expect missed_prediction(job, 2) is some(predicted) and is_about(predicted, 7.8, 0.0)
}

test "a run of the predicted size is stray if it points elsewhere, unless it's within the limit" {
  var job = simple_job()
  job.add_check(Reading { size: 4.0, angle: 30.0 })
  expect first_stray(job) == 0 and first_stray(Job { ..job, limit: 3.999 }) == 0
  expect first_stray(Job { ..job, limit: 4.0 }) is none
}

type Half = Int where 1 <= it <= 33_000_000

test "a miss of exactly half the first run isn't stray, and any more is" (
  half: Half,
  angle: Degrees,
) {
  var job = Job {
    ..simple_job(),
    first: Entry { size: Amplitude.units(2 * half), angle },
    second: Entry { size: 0.0, angle },
  }

  (size, is_stray) = each((half, false), (half - 1, true), (3 * half, false), (3 * half + 1, true))
  job.add_check(Reading { size: Amplitude.units(size), angle })
  expect (first_stray(job) is not none) == is_stray
}

test "a borrowed response gives no advice while any run is stray" {
  (size, is_stray) = each((Amplitude(7.5), false), (Amplitude(7.51), true))
  var job = borrowing_job()
  for _ in 0..2 {
    job.add_check(Reading { size, angle: 80.0 })
    expect suggest(job).is_empty() == is_stray
  }
}
