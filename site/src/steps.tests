test "it takes off what was measured and what's drawn, before it adds anything" {
  measured: List<Slot> = [:empty, :trial, :weight(5.0), :empty, :blocked]
  drawn: List<Slot> = [:weight(2.0), :weight(1.0), :weight(5.0), :empty, :blocked]
  target: List<Slot> = [:weight(2.0), :empty, :weight(5.0), :weight(1.0), :blocked]
  expect steps_to(target, measured, drawn) == [
    Step { verb: :remove, hole: 1, piece: :trial, is_drawn: true },
    Step { verb: :remove, hole: 1, piece: :weight(1.0), is_drawn: false },
    Step { verb: :add, hole: 0, piece: :weight(2.0), is_drawn: true },
    Step { verb: :add, hole: 3, piece: :weight(1.0), is_drawn: false },
  ]
}

test "a trial weight that was off for the last run is put back" {
  on: List<Slot> = [:trial, :empty, :empty]
  off: List<Slot> = [:empty, :empty, :empty]
  expect steps_to(on, off, on) == [Step { verb: :add, hole: 0, piece: :trial, is_drawn: true }]
  expect steps_to(on, on, on).is_empty()
}
