// Which suggestions are worth showing, and the words for them.
import ./advice { Suggestion }
import ./figures { Meter, grams, three_figures }
import ./job { Job }
import ./rotor { Slot }
import ./steps { Step }
import ./vector { Vector }

// Leaves out any whose gain is too small for the meter to show. Changing nothing is only offered if
// that's good enough, or if nothing would help.
pub fn worth_offering(suggestions: [Suggestion], meter: Meter) -> List<Suggestion> {
  var offers = List<Suggestion>()
  for suggestion in suggestions {
    if offers.last().map(last => meter.number(last.vibration))
        != meter.number(suggestion.vibration) {
      offers.push(suggestion)
    }
  }

  if offers.size > 1 and not meter.is_within_limit(offers[0].vibration) { _ = offers.remove(0) }
  offers
}

// The least work that meets the limit, or else the least vibration.
pub fn recommended(offers: [Suggestion], meter: Meter) -> Suggestion? {
  offers.first_where(offer => meter.is_within_limit(offer.vibration)) else try offers.last()
}

// Before a check run, every change is a weight to add.
pub fn title(offer: Suggestion, job: Job) -> Text {
  noun = if job.checks.is_empty() { "weight" } else { "change" }
  if offer.changes == 0 { "No {noun}s" } else { offer.changes.with_noun(noun, "{noun}s") }
}

pub fn instruction(step: Step, job: Job) -> Text {
  match step.verb {
    :remove => "Remove {name(step.piece, job)} from hole {step.hole + 1}"
    :add => "Add {name(step.piece, job)} to hole {step.hole + 1}"
  }
}

pub fn name(piece: Slot, job: Job) -> Text {
  match (piece, job.trial_mass) {
    (:weight(mass), _) => grams(mass)
    (_, some(mass)) => "the {grams(mass)} trial weight"
    else => "the trial weight"
  }
}

// Says where one weight of any mass would have to go, if it didn't need a hole.
pub fn ideal_weight(correction: Vector, hole_count: Int) -> Text {
  step = 360.0 / F64(hole_count)
  nearest = (correction.degrees() / step).round()
  offset = (correction.degrees() - nearest * step).round()
  hole = "hole {nearest.to_int_clamped(0, hole_count) % hole_count + 1}"
  mass = "{three_figures(correction.size())} g"
  if offset == 0.0 { return "{mass} in {hole}" }
  "{mass}, {offset.abs().to_fixed(0)}° {if offset > 0.0 { "past" } else { "before" }} {hole}"
}

expect ideal_weight(Vector.polar(2.5, 352.0), 12) == "2.5 g, 8° before hole 1"
expect ideal_weight(Vector.polar(12.34, 100.0), 12) == "12.3 g, 10° past hole 4"
