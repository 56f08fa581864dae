import ./fixtures { simple_job }
import ./numerals { read_amplitude }
import ./reading { Entry }

test "a vibration is written as the meter would show it" {
  job = simple_job()
  vibration = Vector.polar(1.236, 30.0)
  expect Meter.of_job(job).reading(vibration) == "1.24 mm/s at 30°"
  expect Meter.of_job(Job { ..job, direction: :against_holes }).reading(vibration)
    == "1.24 mm/s at 330°"
  expect Meter.of_job(job).reading(Vector.polar(0.004, 30.0)) == "0.00 mm/s"

  large = Job { ..job, unit: :microns, first: Entry { size: 250.0 } }
  expect Meter.of_job(large).size(vibration) == "1 µm"
  expect Meter.of_job(Job { ..large, limit: 2.0 }).size(vibration) == "1.2 µm"
  expect Meter.of_job(Job { ..large, limit: 1.235 }).size(vibration) == "1.236 µm"
}

test "the limit is judged by the figure that's shown" {
  meter = Meter.of_job(Job { ..simple_job(), limit: 0.5 })
  expect meter.is_within_limit(Vector.polar(0.504, 0.0))
  expect not meter.is_within_limit(Vector.polar(0.506, 0.0))
  expect not Meter.of_job(simple_job()).is_within_limit(Vector {})
}

test "two sizes show the same just when their figures do" (first: Amplitude, a: u16, gap: u8) {
  meter = Meter.of_job(Job { ..simple_job(), first: Entry { size: first } })
  one = Vector.polar(F64(a) * 0.0007, 10.0)
  other = Vector.polar((F64(a) + F64(gap)) * 0.0007, 200.0)
  expect meter.shows_same(one, other) == (meter.number(one) == meter.number(other))
}

test "whatever was measured is shown, and held against the limit, exactly as it was typed" (
  first: Reading,
  second: Reading,
  checks: List<Reading>,
  limit: Amplitude,
) {
  var job = Job { ..simple_job(), limit }
  job.first = Entry { size: first.size, angle: first.angle }
  job.second = Entry { size: second.size, angle: second.angle }
  for check in checks { job.add_check(check) }

  meter = Meter.of_job(job)
  for reading in checks + [first, second] {
    vibration = reading.vector(job.direction)
    expect read_amplitude(meter.number(vibration)) == reading.size
    expect meter.is_within_limit(vibration) == (reading.size <= limit)
  }
}
