import ./example { example_job }
import ./fixtures { borrowing_job, checked_job, is_about, record_of, small_job }
import ./reading { Entry }

fn lends(job: Job, size: F64, degrees: F64) -> Bool {
  record_of(job).lent is some(per_gram) and is_about(per_gram, size, degrees)
}

// The small job with a limit of 3.5, after a check run at 0° with these weights, by hole number.
fn loose_job(size: Amplitude, weights: [(Int, Grams)]) -> Job {
  var job = Job { ..small_job(), limit: 3.5 }
  for (number, mass) in weights { job.rotor.fit(number - 1, mass) }
  job.add_check(Reading { size, angle: 0.0 })
  job
}

test "a name has 1 to 40 characters once it's trimmed" {
  expect read_name(" T-7 ") == "T-7" and read_name(" {"é".repeat(40)} ") == "é".repeat(40)
  expect read_name(each("", "   ", "\u{a0}\u{3000}", "x".repeat(41))) is none
}

test "a job needs a check run and suggestions to be logged, and can't be the example" {
  var example = example_job()
  example.add_check(Reading { size: 0.1, angle: 0.0 })
  (job, is_logged) = each(
    (checked_job(), true),
    (Job { ..example, first: small_job().first }, true),
    (example, false),
    (small_job(), false),
    (Job { ..checked_job(), second: small_job().first }, false),
    (Job { ..checked_job(), first: Entry {} }, false),
  )

  expect can_be_logged(job) == is_logged
  expect (Record.of_job(job, "A", Clock.now()) is not none) == is_logged
}

test "a record lends the change from the first run to the last check run, for each gram" {
  expect lends(checked_job(), 1.405, -4.7)
  expect lends(loose_job(2.8, [(7, 1.0)]), 1.2, 0.0)

  var job = loose_job(2.8, [(7, 1.0)])
  job.rotor.clear(6)
  job.rotor.fit(6, 2.0)
  job.add_check(Reading { size: 1.8, angle: 0.0 })
  job.rotor.fit(1, 5.0)
  expect lends(job, 1.1, 0.0)
}

test "it lends the trial's response if the change or the weights were too small" {
  expect lends(loose_job(3.2, [(7, 1.0)]), 1.5, 0.0)
  expect lends(loose_job(2.8, [(7, 0.5)]), 1.5, 0.0)
  expect lends(loose_job(2.8, []), 1.5, 0.0)

  // These are heavy, but they pull against each other.
  expect lends(loose_job(2.8, [(1, 2.0), (7, 2.0)]), 1.5, 0.0)
}

test "weights that combine to exactly half the trial's mass are enough, wherever they are" {
  number = each(1, 2, 3, 4, 5, 6, 7, 8, 9, 11, 12)
  expect lends(loose_job(2.8, [(number, 1.0)]), 1.2, 210.0 - 30.0 * F64(number))
}

test "only a reading within the limit is balanced, and lends" {
  cases: List<(Amplitude?, Bool?)> = [(0.4, true), (0.399, false), (none, none)]
  (limit, verdict) = cases[each(0..cases.size)]
  record = record_of(Job { ..checked_job(), limit })
  expect record.is_balanced() == verdict and (record.lent is not none) == (verdict == true)
}

test "a record reads back exactly as it was saved" (check: Reading) {
  var job = Job { ..checked_job(), limit: check.size }
  job.add_check(check)
  expect json.try_decode<Record>(json.encode(record_of(job))) == record_of(job)
}

test "a job that borrowed passes on what it borrowed" {
  var job = borrowing_job()
  job.rotor.fit(8, 2.0)
  job.rotor.fit(10, 2.0)
  job.add_check(Reading { size: 0.3, angle: 350.0 })
  expect lends(job, 1.405, -4.7) and record_of(job).lent == record_of(checked_job()).lent
}

test "a job that borrows can't be read with another ring or meter, or with a trial" {
  saved = json.encode(borrowing_job())
  expect json.try_decode<Job>(saved) == borrowing_job()
  (from, to) = each(
    (`"hole_count":12`, `"hole_count":16`),
    (`"unit":"mm_per_second","direction":"with_holes"}`, `"unit":"mils","direction":"with_holes"}`),
    (`"direction":"with_holes"}`, `"direction":"against_holes"}`),
    (`"keeps_trial":false`, `"keeps_trial":false,"trial_hole":0`),
  )

  expect json.try_decode<Job>(saved.replace(from, to)) is none
}
