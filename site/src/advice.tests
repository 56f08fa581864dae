import ./example { example_job }
import ./fixtures { is_about, simple_job }
import ./reading { Entry, Reading }

fn weights(suggestion: Suggestion) -> Text {
  var parts = List<Text>()
  for hole, slot in suggestion.rotor.holes {
    if slot is :weight(mass) { parts.push("{mass}@{hole}") }
  }

  parts.join(" ")
}

test "each suggestion uses one more weight, and gets closer" {
  var job = simple_job()
  job.rotor.stock(0.5, 1)
  job.rotor.stock(1.0, 0)
  [nothing, one, two] = suggest(job) else panic("expected three suggestions")
  expect weights(nothing) == "" and is_about(nothing.vibration, 4.0, 0.0)
  expect weights(one) == "2.00@6" and is_about(one.vibration, 1.0, 0.0)

  // The best hole is taken, so the half gram goes in one next to it.
  expect two.changes == 2 and two.vibration.size().is_near(0.513, 0.005)
}

test "a trial weight that stays on is balanced too" {
  var job = simple_job()
  job.rotor.keep_trial(true)
  one = suggest(job)[1]
  expect weights(one) == "2.00@7" and is_about(one.vibration, 2.053, 46.9)
}

test "a weak trial gets no suggestions" {
  expect suggest(Job { ..simple_job(), second: Entry { size: 4.9, angle: 14.0 } }).is_empty()
}

test "trying weights on the drawing doesn't change the suggestions" {
  var job = simple_job()
  before = suggest(job)
  job.rotor.fit(1, 2.0)
  expect suggest(job) == before
}

test "after a check run, a weight that's too much is taken off" {
  var job = simple_job()
  job.rotor.fit(6, 2.0)
  job.rotor.fit(7, 1.0)
  job.add_check(Reading { size: 1.5, angle: 210.0 })
  one = suggest(job)[1]
  expect weights(one) == "2.00@6" and is_about(one.vibration, 0.0, 0.0)
}

test "a weight doesn't go back in a hole that's been blocked since the check run" {
  var job = simple_job()
  job.rotor.fit(6, 2.0)
  job.add_check(Reading { size: 1.0, angle: 0.0 })
  job.rotor.clear(6)
  job.rotor.block(6)
  nothing = suggest(job)[0]
  expect weights(nothing) == "" and is_about(nothing.vibration, 4.0, 0.0)
}

test "two light weights are preferred to heavier ones that pull against each other" {
  expect weights(suggest(example_job())[2]) == "2.00@11 2.00@13"
}
