import ./fixtures { is_about, response_of, simple_job }
import ./reading { Entry, Reading }

fn predicted(job: Job) -> Vector { response_of(job).predict(job.rotor.holes) }

test "the two readings are predicted, with the trial weight off and on" {
  var job = simple_job()
  expect is_about(predicted(job), 4.0, 0.0)
  job.rotor.keep_trial(true)
  expect is_about(predicted(job), 5.0, 36.9)
}

test "a weight adds to the vibration by its mass and its hole" {
  var job = simple_job()
  expect is_about(response_of(job).correction(job.rotor.holes), 2.667, 180.0)
  job.rotor.fit(6, 2.0)
  expect is_about(predicted(job), 1.0, 0.0)
  job.rotor.fit(9, 1.0)
  expect is_about(predicted(job), 1.803, 303.7)
}

test "a meter that counts the other way mirrors the answer" {
  var job = simple_job()
  job.rotor.keep_trial(true)
  job.direction = :against_holes
  job.second = Entry { size: 5.0, angle: 323.1 }
  expect is_about(response_of(job).correction(job.rotor.holes), 3.333, 216.9)
}

test "predictions go on from the latest check run" {
  var job = simple_job()
  job.rotor.fit(6, 2.0)
  job.add_check(Reading { size: 9.0, angle: 90.0 })
  job.add_check(Reading { size: 1.4, angle: 0.0 })
  expect is_about(predicted(job), 1.4, 0.0)
  job.rotor.clear(6)
  expect is_about(predicted(job), 4.4, 0.0)
}

test "there's no response without both readings and a clear trial" {
  job = simple_job()
  expect find_response(Job { ..job, second: Entry { size: 5.0 } }) is :incomplete
  expect find_response(Job { ..job, trial_mass: none }) is :incomplete
  expect find_response(Job { ..job, second: Entry { size: 4.2, angle: 355.0 } }) is :weak_trial
}
