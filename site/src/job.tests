import json
import ./fixtures { small_job }
import ./reading { Reading }

// The tray's only 3 g is the trial weight.
fn tray_trial_job(stays_on: Bool) -> Job {
  var job = small_job()
  job.take_tray_trial(3.0)
  job.rotor.keep_trial(stays_on)
  job
}

test "a trial weight from the tray goes back there when another takes its place" {
  var job = tray_trial_job(true)
  expect job.rotor.in_tray(3.0) == 0
  match each("take", "type", "strip") {
    "take" => job.take_tray_trial(5.0)
    "type" => job.type_trial(3.0)
    else => job.strip_for_another_trial()
  }

  expect job.rotor.in_tray(3.0) == 1 and job.rotor.holes[3] is :trial
}

test "another number of holes keeps a trial weight from the tray, even if its hole is gone" {
  stays_on = each(false, true)
  var job = tray_trial_job(stays_on)
  job.rotor.stock(3.0, 0)
  job.set_hole_count(each(HoleCount(3), HoleCount(8)))
  expect job.rotor.tray_trial == 3.0 and job.rotor.in_tray(3.0) == 0
  expect job.rotor.keeps_trial == stays_on
}

test "a trial weight from the tray only leaves with its rotor if it stays on" {
  (stays_on, leaves_weights) = (each(false, true), each(false, true))
  var job = tray_trial_job(stays_on)
  job.start_over(leaves_weights)
  expect job.rotor.in_tray(3.0) == if stays_on and leaves_weights { 0 } else { 1 }
  expect job.rotor.tray_trial is none
}

test "a check run settles the trial weight's mass, its hole and where it's from" {
  var job = tray_trial_job(false)
  job.add_check(Reading { size: 1.0, angle: 0.0 })
  expect job.after(it => it.take_tray_trial(2.0)) fails Refusal.trial_is_settled
  expect job.after(it => it.type_trial(3.0)) fails Refusal.trial_is_settled
  expect job.after(it => it.rotor.move_trial(0)) fails Refusal.trial_is_settled

  expect job.after(it => it.rotor.keep_trial(true)).rotor.keeps_trial
  expect job.after(it => it.rotor.drop_size(3.0)).rotor.tray_trial == 3.0
  expect job.after(it => it.strip_for_another_trial()).trial_mass is none
}

test "a saved job isn't read if its trial weight from the tray has another mass, or is used twice" {
  saved = json.encode(tray_trial_job(true))
  expect json.try_decode<Job>(saved) == tray_trial_job(true)
  (from, to) = each(
    (`"trial_mass":3.00`, `"trial_mass":2.00`),
    (`"holes":["empty"`, `"holes":[{"weight":3.00}`),
  )

  expect json.try_decode<Job>(saved.replace(from, to)) is none
}
