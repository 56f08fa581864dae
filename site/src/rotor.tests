import json

// It has six holes, of which the last is blocked, and two weights of 1 g.
fn small_rotor() -> Rotor {
  var rotor = Rotor(6)
  rotor.stock(1.0, 2)
  rotor.block(5)
  rotor
}

test "a weight is either in the tray or on the rotor" {
  var rotor = small_rotor()
  rotor.fit(0, 1.0)
  rotor.fit(1, 1.0)
  expect rotor.in_tray(1.0) == 0
  expect rotor.fit(2, 1.0) fails Refusal.none_left
  expect rotor.fit(2, 3.0) fails Refusal.none_left
  rotor.clear(0)
  expect rotor.in_tray(1.0) == 1
}

test "a hole takes one weight, and a blocked hole takes none" {
  var rotor = small_rotor()
  rotor.fit(0, 1.0)
  expect rotor.fit(0, 1.0) fails Refusal.hole_is_taken
  expect rotor.block(0) fails Refusal.hole_is_taken
  expect rotor.fit(5, 1.0) fails Refusal.hole_is_blocked
  expect rotor.move_trial(5) fails Refusal.hole_is_blocked
}

test "a trial weight that stays on has its hole to itself" {
  var rotor = small_rotor()
  rotor.move_trial(0)
  rotor.fit(0, 1.0)
  rotor.keep_trial(true)
  expect rotor.holes[0] == :trial and rotor.in_tray(1.0) == 2
  expect rotor.fit(0, 1.0) fails Refusal.hole_is_taken
  rotor.clear(0)
  rotor.move_trial(2)
  expect rotor.holes == [:empty, :empty, :trial, :empty, :empty, :blocked]

  rotor.keep_trial(false)
  rotor.block(2)
  expect rotor.keep_trial(true) fails Refusal.hole_is_blocked
}

test "a trial weight from the tray is out of it just while it stays on" {
  var rotor = small_rotor()
  expect rotor.take_tray_trial(3.0) fails Refusal.none_left
  rotor.take_tray_trial(1.0)
  expect rotor.in_tray(1.0) == 2
  rotor.keep_trial(true)
  expect rotor.in_tray(1.0) == 1
  rotor.move_trial(0)
  rotor.fit(1, 1.0)
  expect rotor.fit(2, 1.0) fails Refusal.none_left
  rotor.keep_trial(false)
  rotor.fit(2, 1.0)
}

test "a trial weight from the tray can't stay on while all its size are in other holes" {
  var rotor = small_rotor()
  rotor.take_tray_trial(1.0)
  rotor.move_trial(0)
  rotor.fit(1, 1.0)
  rotor.fit(2, 1.0)
  expect rotor.keep_trial(true) fails Refusal.none_left_for_trial
  rotor.move_trial(2)
  rotor.keep_trial(true)
  expect rotor.holes[..3] == [:empty, :weight(1.0), :trial] and rotor.in_tray(1.0) == 0
}

test "counting the tray leaves a trial weight that was taken from it" {
  var rotor = small_rotor()
  rotor.take_tray_trial(1.0)
  rotor.keep_trial(true)
  rotor.stock(1.0, 0)
  expect rotor.in_tray(1.0) == 0
  expect rotor.drop_size(1.0) fails Refusal.size_is_in_use
  rotor.keep_trial(false)
  expect rotor.in_tray(1.0) == 1
  rotor.drop_size(1.0)
  expect rotor.tray_trial == 1.0
  expect rotor.keep_trial(true) fails Refusal.none_left_for_trial
}

test "counting the tray leaves the rotor's weights alone" {
  var rotor = small_rotor()
  rotor.fit(0, 1.0)
  rotor.stock(1.0, 0)
  expect rotor.in_tray(1.0) == 0 and rotor.holes[0] == :weight(1.0)
  expect rotor.drop_size(1.0) fails Refusal.size_is_in_use
  rotor.clear(0)
  expect rotor.in_tray(1.0) == 1
  rotor.drop_size(1.0)
  expect rotor.sizes().is_empty()
}

test "the tray has ten bins" {
  var rotor = Rotor(6)
  for hundredths in 1..=10 { rotor.stock(Grams.units(hundredths), 1) }
  expect rotor.stock(5.0, 1) fails Refusal.too_many_sizes
  rotor.stock(0.1, 7)
}

test "a saved rotor isn't read if it has a weight that the kit doesn't" {
  var rotor = small_rotor()
  rotor.fit(0, 1.0)
  saved = json.encode(rotor)
  expect json.try_decode<Rotor>(saved) == rotor
  overfull = saved.replace(`"empty"`, `{"weight":1.00}`)
  expect json.try_decode<Rotor>(overfull) is none
  expect json.try_decode<Rotor>(overfull.replace("[1.00,2]", "[1.00,5]")) is not none
}
