// The page's words for suggestions, steps, weights and refusals.
import ./advice { Suggestion }
import ./figures { grams, three_figures }
import ./job { Run }
import ./rotor { Grams, Refusal, Slot, max_sizes }
import ./steps { Step, steps_to }
import ./vector { Vector }

// Before a check run, every change is a weight to add.
pub fn title(offer: Suggestion, last_check: Run?) -> Text {
  // "No changes" always leaves the real rotor as it was at the last check run.
  claim if result == "No changes" {
    last_check is some(check) and has_same_pieces(offer.rotor.holes, check.holes)
  }

  claim if offer.changes == 0 and last_check is some(check) {
    result
      == if has_same_pieces(offer.rotor.holes, check.holes) {
        "No changes"
      } else {
        "Required only"
      }
  }

  // The trial weight and a weight that can't stay aren't counted, but they still take work.
  if offer.changes == 0 and last_check is some(check) {
    holes = offer.rotor.holes
    if not steps_to(holes, check.holes, holes).is_empty() { return "Required only" }
  }

  noun = if last_check is none { "weight" } else { "change" }
  if offer.changes == 0 { "No {noun}s" } else { offer.changes.with_noun(noun, "{noun}s") }
}

// Whether the same weights are in the same holes, counting the trial weight.
spec fn has_same_pieces(a: [Slot], b: [Slot]) -> Bool {
  a.size == b.size and every hole in 0..a.size {
    if a[hole].has_mass() or b[hole].has_mass() { a[hole] == b[hole] }
  }
}

pub fn instruction(step: Step, trial_mass: Grams?) -> Text {
  match step.verb {
    :remove => "Remove {piece_name(step.piece, trial_mass)} from hole {step.hole + 1}"
    :add => "Add {piece_name(step.piece, trial_mass)} to hole {step.hole + 1}"
  }
}

pub fn piece_name(piece: Slot, trial_mass: Grams?) -> Text {
  match (piece, trial_mass) {
    (:weight(mass), _) => grams(mass)
    (_, some(mass)) => "the {grams(mass)} trial weight"
    else => "the trial weight"
  }
}

pub fn arrangement(holes: [Slot], trial_mass: Grams?) -> Text {
  var parts = List<Text>()
  for hole, piece in holes {
    if piece.has_mass() {
      parts.push("{piece_name(piece, trial_mass)} in hole {hole + 1}")
    }
  }

  if parts.is_empty() { "no weights" } else { parts.join(", ") }
}

pub fn explain(refusal: Refusal) -> Text {
  match refusal {
    :hole_is_blocked => "That hole is blocked."
    :hole_is_taken => "That hole already has a weight."
    :none_left => "There are none of those left in the tray."
    :none_left_for_trial =>
      "The tray has none of the trial weight's size left, so it can't stay on."
    :size_is_in_use => "Take the weights of that size off the rotor first."
    :too_many_sizes => "The tray has room for {max_sizes} sizes."
    :trial_is_settled => "Discard the check runs to change the trial weight."
  }
}

// Says where one weight of any mass would have to go, if it didn't need a hole.
pub fn ideal_weight(correction: Vector, hole_count: Int) -> Text {
  step = 360.0 / F64(hole_count)
  nearest = (correction.degrees() / step).round()
  offset = (correction.degrees() - nearest * step).round()
  hole = "hole {nearest.to_int_clamped(0, hole_count) % hole_count + 1}"
  mass = "{three_figures(correction.size())} g"
  if offset == 0.0 { return "{mass} in {hole}" }
  "{mass}, {offset.abs().to_fixed(0)}° {if offset > 0.0 { "past" } else { "before" }} {hole}"
}

expect ideal_weight(Vector.polar(2.5, 352.0), 12) == "2.5 g, 8° before hole 1"
expect ideal_weight(Vector.polar(12.34, 100.0), 12) == "12.3 g, 10° past hole 4"
