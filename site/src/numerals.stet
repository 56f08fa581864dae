// Reads the numbers that people type.
import ./reading { Amplitude, Degrees }
import ./rotor { Grams }

// Returns the number in units of its last decimal place, so "2.5" with two places is 250. A comma
// may be the decimal point, except where it could be marking thousands, as in "1,200".
fn read_units(typed: Str, places: Size) -> Int? {
  text = typed.trim()
  digits = text.strip_prefix("-") else text
  (whole, after_point) = digits.cut(if digits.has(',') { ',' } else { '.' })
  written = after_point else ""
  if digits.has(',') and written.size == 3 and whole != "0" { return none }
  if whole.is_empty() and written.is_empty() { return none }

  // Zeros at the end don't count as places.
  fraction = written.pad_end(places, fill: '0')
  if not fraction.bytes[places..].all(digit => digit == '0') { return none }
  units = try "{whole}{fraction.first_bytes(places)}".parse_digits(10)
  if text.starts_with("-") { -Int(units) } else { Int(units) }
}

pub fn read_amplitude(typed: Str) -> Amplitude? {
  units = try read_units(typed, 3)
  if 0 <= units <= 99_999_000 { Amplitude.units(units) } else { none }
}

pub fn read_degrees(typed: Str) -> Degrees? {
  units = try read_units(typed, 1)
  if -3600 <= units <= 3600 { Degrees.units(units) } else { none }
}

pub fn read_grams(typed: Str) -> Grams? {
  units = try read_units(typed, 2)
  if 1 <= units <= 99_999 { Grams.units(units) } else { none }
}

expect read_amplitude(" .5 ") == 0.5
  and read_amplitude("7,25") == 7.25
  and read_amplitude("7.") == 7.0

expect read_amplitude("0,125") == 0.125 and read_amplitude("1,200") is none

expect read_degrees("-12.50") == -12.5
  and read_degrees("12.55") is none
  and read_degrees("361") is none

expect ["", ".", "-", "0", "-1", "1.2.3", "1.2,3", "1 2", "2g", "1000", "1.é"].all(
  it => read_grams(it) is none
)

test "a mass reads back as it's written" (mass: Grams) { expect read_grams("{mass}") == mass }

test "a reading reads back as it's written" (size: Amplitude, angle: Degrees) {
  expect read_amplitude("{size}") == size and read_degrees("{angle}") == angle
}

test "no text makes it panic" (typed: Text) { _ = read_amplitude(typed) }
