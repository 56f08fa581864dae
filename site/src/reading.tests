fn at(size: Amplitude, angle: Degrees) -> Reading { Reading { size, angle } }

test "a quarter's change in size is enough, up or down" {
  expect is_clear_change(at(8.0, 40.0), at(10.0, 40.0))
  expect is_clear_change(at(8.0, 40.0), at(6.0, 40.0))
  expect not is_clear_change(at(8.0, 40.0), at(9.999, 40.0))
  expect not is_clear_change(at(8.0, 40.0), at(6.001, 54.9))
}

test "a turn is measured the short way round" {
  expect not is_clear_change(at(8.0, 358.0), at(8.0, 3.0))
  expect not is_clear_change(at(8.0, -179.0), at(8.0, 179.0))
  expect not is_clear_change(at(8.0, -360.0), at(8.0, 360.0))
  expect is_clear_change(at(8.0, 350.0), at(8.0, 5.0))
}

test "a rotor that's still both times has told us nothing" {
  expect not is_clear_change(at(0.0, 0.0), at(0.0, 180.0))
  expect is_clear_change(at(0.0, 0.0), at(2.0, 0.0))
}

test "a trial that passes has moved the arrow by a quarter" (first: Reading, second: Reading) {
  if not is_clear_change(first, second) { return }
  before = first.vector(:with_holes)
  moved = second.vector(:with_holes).minus(before).size()
  expect moved > 0.0 and moved >= before.size() * 0.249_999
}
