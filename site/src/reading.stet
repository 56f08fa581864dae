// What the vibration meter shows. Readings are exact decimals, so that a trial that's right on the
// threshold is judged as it was typed.
import json { Json }
import ./vector { Vector }

// A trial has to change the size by this much, or turn the angle by this much. Either way, the tip
// of the arrow moves by at least a quarter of the first reading.
pub const least_change_percent = 25
pub const least_turn_degrees = 15

const tenths_in_a_turn = 3600

pub type Amplitude = Decimal(3) where 0 <= it <= 99_999, "must be from 0 to 99,999"

// Some meters count from -180 to 180.
pub type Degrees = Decimal(1) where -360 <= it <= 360, "must be from -360 to 360"

pub data Reading is Json { size: Amplitude, angle: Degrees }

// A reading as it's being typed.
pub data Entry is Json { size: Amplitude? = none, angle: Degrees? = none }

// Which way round the rotor the meter's angles go up.
pub table Direction | sign: F64 {
  with_holes        | 1.0
  against_holes     | -1.0
}

pub Direction is Json

pub fn Entry.reading(self) -> Reading? {
  claim (result is none) == (@size is none or @angle is none)
  claim if result is some(reading) { @size == reading.size and @angle == reading.angle }

  Reading { size: try @size, angle: try @angle }
}

pub fn in_units(size: Amplitude) -> F64 { F64(size.units) / 1000.0 }

// The vector's angle goes up with the hole numbers, whichever way the meter's does.
pub fn Reading.vector(self, direction: Direction) -> Vector {
  Vector.polar(in_units(@size), direction.sign * F64(@angle.units) / 10.0)
}

// How far apart two angles are by the shorter way round, in tenths of a degree.
pub fn tenths_between(a: Degrees, b: Degrees) -> Int {
  claim 0 <= result <= 1800
  claim (a.units + result - b.units) % 3600 == 0 or (a.units - result - b.units) % 3600 == 0

  forward = (b.units - a.units).floor_mod(tenths_in_a_turn)
  min(forward, tenths_in_a_turn - forward)
}

// Whether a trial changed the reading by enough to learn from.
pub fn is_clear_change(first: Reading, second: Reading) -> Bool {
  spec is_resized = first.size != second.size
    and (4 * second.size.units >= 5 * first.size.units
      or 4 * second.size.units <= 3 * first.size.units)
  spec is_turned = first.size > 0 and tenths_between(first.angle, second.angle) >= 150
  claim result == (is_resized or is_turned)

  // Two ways of writing the same vibration never pass for a change.
  claim if first.size == second.size and (first.angle.units - second.angle.units) % 3600 == 0 {
    not result
  }

  claim if first.size == 0 and second.size == 0 { not result }

  // A vibration of nothing has no angle.
  if first.size == 0 { return second.size > 0 }
  change = (second.size.units - first.size.units).abs()
  change * 100 >= first.size.units * least_change_percent
    or tenths_between(first.angle, second.angle) >= least_turn_degrees * 10
}
