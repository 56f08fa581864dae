// How masses, angles and vibrations are written.
import ./job { Job, Unit }
import ./reading { Amplitude, Direction, in_units }
import ./rotor { Grams, Slot }
import ./vector { Vector }

// Takes the zeros off the end of a number that has a decimal point.
pub fn trimmed(number: Str) -> Text {
  var text = Text(number)
  while text.has('.') and (text.ends_with("0") or text.ends_with(".")) {
    text.truncate(text.size - 1)
  }

  text
}

pub fn three_figures(number: F64) -> Text {
  trimmed(number.to_fixed((2.0 - number.log10().floor()).to_int_clamped(0, 12)))
}

pub fn grams(mass: Grams) -> Text { "{trimmed("{mass}")} g" }

pub fn describe(slot: Slot) -> Text {
  match slot {
    :empty => "empty"
    :blocked => "blocked"
    :trial => "trial weight"
    :weight(mass) => grams(mass)
  }
}

pub fn whole_degrees(degrees: F64) -> Text {
  "{degrees.round().to_int_clamped(-720, 720).floor_mod(360)}°"
}

pub fn each_gram(per_gram: Vector, unit: Unit) -> Text {
  turn = (per_gram.degrees() + 180.0).floor_mod(360.0) - 180.0
  way = if turn < 0.0 { "counterclockwise" } else { "clockwise" }
  size = "{three_figures(per_gram.size())} {unit.symbol}"
  "Each gram adds {size}, {turn.abs().to_fixed(0)}° {way} of its hole."
}

// Writes a vibration as the job's own meter would show it.
pub type Meter { pub readonly unit: Text, places: Int, direction: Direction, limit: Amplitude? }

// It shows three figures of the first reading, and at least two of the limit. It never rounds a
// size that was typed, since that could pass a rotor that was measured over the limit.
pub fn Meter.new(job: Job) -> Meter {
  var places = places_for(job.first.size else 1.0)
  if job.limit is some(limit) { places = max(places, places_for(limit) - 1) }

  typed = [job.limit, job.first.size, job.second.size].filter_map(it => it)
    + job.checks.map(check => check.reading.size)
  for size in typed { places = max(places, places_in(size)) }

  Meter { unit: job.unit.symbol, places, direction: job.direction, limit: job.limit }
}

// The decimal places that give this size three figures, as far as a reading has them.
fn places_for(size: Amplitude) -> Int {
  if size < 1.0 { 3 } else if size < 10.0 { 2 } else if size < 100.0 { 1 } else { 0 }
}

// The decimal places that it takes to write this size exactly.
fn places_in(size: Amplitude) -> Int {
  (_, fraction) = trimmed("{size}").cut('.')
  fraction?.size else 0
}

pub fn Meter.number(self, vibration: Vector) -> Text { @rounded(vibration).to_fixed(@places) }

pub fn Meter.size(self, vibration: Vector) -> Text { "{@number(vibration)} {@unit}" }

// A vibration that shows as zero has no angle worth giving.
pub fn Meter.angle(self, vibration: Vector) -> Text? {
  if @rounded(vibration) == 0.0 { return none }
  whole_degrees(vibration.degrees() * @direction.sign)
}

pub fn Meter.reading(self, vibration: Vector) -> Text {
  angle = @angle(vibration) else return @size(vibration)
  "{@size(vibration)} at {angle}"
}

// It goes by the figure that's shown, so the page never calls 0.50 more than a limit of 0.5.
pub fn Meter.is_within_limit(self, vibration: Vector) -> Bool {
  @limit is some(limit) and @rounded(vibration) <= in_units(limit) + 1e-9
}

// Anything larger than this shows as over the limit. It's none if there's no limit.
pub fn Meter.edge_of_limit(self) -> F64? { in_units(try @limit) + 0.5 / 10.0.pow(F64(@places)) }

// Whether the two sizes are too close for the meter to tell apart.
pub fn Meter.shows_same(self, a: Vector, b: Vector) -> Bool {
  claim if result { @is_within_limit(a) == @is_within_limit(b) }

  @rounded(a) == @rounded(b)
}

fn Meter.rounded(self, vibration: Vector) -> F64 { vibration.size().round_to(@places) }
