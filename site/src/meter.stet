// The vibration meter. It says how a vibration is shown, and so whether one is within the limit.
import ./figures { trimmed, whole_degrees }
import ./job { Job, Unit }
import ./reading { Amplitude, Direction, Reading, in_units }
import ./vector { Vector }

pub type Meter { pub readonly unit: Text, places: Int, direction: Direction, limit: Amplitude? }

// It shows three figures of the first run's size, and at least two of the limit. It never rounds a
// size that was typed, since that could pass a rotor that was measured over the limit.
pub fn Meter.new(
  unit: Unit,
  direction: Direction,
  limit: Amplitude?,
  first_size: Amplitude?,
  later_sizes: [Amplitude],
) -> Meter {
  var places = places_for(first_size else 1.0)
  if limit is some(size) { places = max(places, places_for(size) - 1) }

  typed = [limit, first_size].filter_map(it => it) + later_sizes
  for size in typed { places = max(places, places_in(size)) }

  Meter { unit: unit.symbol, places, direction, limit }
}

pub fn Meter.of_job(job: Job) -> Meter {
  later_sizes = [job.second.size].filter_map(it => it) + job.checks.map(check => check.reading.size)
  Meter(job.unit, job.direction, job.limit, job.first.size, later_sizes)
}

// The decimal places that give this size three figures, as far as a reading has them.
fn places_for(size: Amplitude) -> Int {
  if size < 1.0 { 3 } else if size < 10.0 { 2 } else if size < 100.0 { 1 } else { 0 }
}

// The decimal places that it takes to write this size exactly.
fn places_in(size: Amplitude) -> Int {
  (_, fraction) = trimmed(size).cut('.')
  fraction?.size else 0
}

pub fn Meter.number(self, vibration: Vector) -> Text { @rounded(vibration).to_fixed(@places) }

pub fn Meter.size(self, vibration: Vector) -> Text { "{@number(vibration)} {@unit}" }

// A vibration that shows as zero has no angle worth giving.
pub fn Meter.angle(self, vibration: Vector) -> Text? {
  if @rounded(vibration) == 0.0 { return none }
  whole_degrees(vibration.degrees() * @direction.sign)
}

pub fn Meter.reading(self, vibration: Vector) -> Text {
  angle = @angle(vibration) else return @size(vibration)
  "{@size(vibration)} at {angle}"
}

// A run's reading, written as a prediction is, so that the two can be compared.
pub fn Meter.measured(self, run: Reading) -> Text { @reading(run.vector(@direction)) }

// It goes by the figure that's shown, so the page never calls 0.50 more than a limit of 0.5.
pub fn Meter.is_within_limit(self, vibration: Vector) -> Bool {
  @limit is some(limit) and @rounded(vibration) <= in_units(limit) + 1e-9
}

// Anything larger than this shows as over the limit. It's none if there's no limit.
pub fn Meter.edge_of_limit(self) -> F64? { in_units(try @limit) + 0.5 / 10.0.pow(F64(@places)) }

// Whether the two sizes are too close for the meter to tell apart.
pub fn Meter.shows_same(self, a: Vector, b: Vector) -> Bool {
  claim if result { @is_within_limit(a) == @is_within_limit(b) }

  @rounded(a) == @rounded(b)
}

fn Meter.rounded(self, vibration: Vector) -> F64 { vibration.size().round_to(@places) }
