import ./fixtures { simple_job }
import ./reading { Amplitude }
import ./vector { Vector }

// Each size is what's left after one more change. The meter shows two decimal places.
fn offered(sizes: [F64], limit: Amplitude?, picked: Size? = none) -> Text {
  job = Job { ..simple_job(), limit }
  suggestions = List.filled_by(sizes.size, changes => Suggestion {
    rotor: job.rotor,
    changes,
    vibration: Vector { x: sizes[changes] },
  })

  offers = worth_offering(suggestions, Meter.of_job(job))
  chosen = choose(offers, picked, Meter.of_job(job))?.changes
  offers.map(it => if it.changes == chosen { "[{it.changes}]" } else { "{it.changes}" }).join(" ")
}

test "the fewest changes that meet the limit are chosen, or else the least vibration" {
  sizes = [4.0, 1.0, 0.5, 0.2]
  expect offered(sizes, 4.0) == "[0] 1 2 3"
  expect offered(sizes, 0.5) == "1 [2] 3"
  expect offered(sizes, 0.1) == "1 2 [3]"
  expect offered(sizes, none) == "1 2 [3]"
  expect offered([], 0.5) == ""
}

test "a gain that the meter can't show isn't offered" {
  expect offered([4.0, 1.004, 0.996, 0.99], none) == "1 [3]"
  expect offered([4.0, 3.999], 0.5) == "[0]"
}

test "a pick only counts while it's on offer" {
  expect offered([4.0, 1.0, 0.5, 0.2], 0.5, picked: 1) == "[1] 2 3"
  expect offered([4.0, 1.0, 0.5, 0.2], 0.5, picked: 0) == "1 [2] 3"
}
