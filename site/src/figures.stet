// How numbers, masses and angles are written.
import ./job { Unit }
import ./rotor { Grams, Slot }
import ./vector { Vector }

// Writes a number with no zeros at the end of its decimals, so 2.50 is "2.5" and 10.0 is "10".
pub fn trimmed<T: Shown>(number: T) -> Text {
  var text: Text = "{number}"
  while text.has('.') and (text.ends_with("0") or text.ends_with(".")) {
    text.truncate(text.size - 1)
  }

  text
}

pub fn three_figures(number: F64) -> Text {
  trimmed(number.to_fixed((2.0 - number.log10().floor()).to_int_clamped(0, 12)))
}

pub fn grams(mass: Grams) -> Text { "{trimmed(mass)} g" }

pub fn describe(slot: Slot) -> Text {
  match slot {
    :empty => "empty"
    :blocked => "blocked"
    :trial => "trial weight"
    :weight(mass) => grams(mass)
  }
}

pub fn whole_degrees(degrees: F64) -> Text {
  "{degrees.round().to_int_clamped(-720, 720).floor_mod(360)}°"
}

pub fn each_gram(per_gram: Vector, unit: Unit) -> Text {
  turn = (per_gram.degrees() + 180.0).floor_mod(360.0) - 180.0
  way = if turn < 0.0 { "counterclockwise" } else { "clockwise" }
  size = "{three_figures(per_gram.size())} {unit.symbol}"
  "Each gram adds {size}, {turn.abs().to_fixed(0)}° {way} of its hole."
}
