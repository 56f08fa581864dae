// Which suggestions are worth showing, and the words for them.
import ./advice { Suggestion, can_be_built, has_grounds_for_advice, has_rising_changes, suggest }
import ./figures { Meter, grams, three_figures }
import ./job { Job }
import ./rotor { Slot }
import ./steps { Step, steps_to }
import ./vector { Vector }

// Leaves out any whose gain is too small for the meter to show. Changing nothing is only offered if
// that's good enough, or if nothing would help.
pub fn worth_offering(suggestions: [Suggestion], meter: Meter) -> List<Suggestion> {
  claim result.is_empty() == suggestions.is_empty()
  claim every offer in result { is_among(offer, suggestions) }
  claim every i in 1..result.size {
    not meter.shows_same(result[i - 1].vibration, result[i].vibration)
  }

  claim if has_rising_changes(suggestions) {
    has_rising_changes(result)
      and if result.size > 1 and result[0].changes == 0 {
        meter.is_within_limit(result[0].vibration)
      }
  }

  // No suggestion is lost, unless it's over the limit and shows no gain on changing nothing.
  claim if has_rising_changes(suggestions) {
    every suggestion in suggestions {
      (any offer in result { stands_for(offer, suggestion, meter) })
        or (stands_for(suggestions[0], suggestion, meter)
          and not meter.is_within_limit(suggestion.vibration))
    }
  }

  var offers = List<Suggestion>()
  for done, suggestion in suggestions {
    invariant if done == 0 {
      offers.is_empty()
    } else {
      offers.size > 0 and identical(offers[0], suggestions[0])
    }

    if offers.last() is some(last) and meter.shows_same(last.vibration, suggestion.vibration) {
      continue
    }

    offers.push(suggestion)
  }

  if offers.size > 1 and not meter.is_within_limit(offers[0].vibration) { _ = offers.remove(0) }
  offers
}

// The least work that meets the limit, or else the least vibration.
fn recommended(offers: [Suggestion], meter: Meter) -> Suggestion? {
  claim (result is none) == offers.is_empty()
  claim if result is some(best) {
    is_among(best, offers)
      and (meter.is_within_limit(best.vibration) or identical(best, offers[offers.size - 1]))
      and if has_rising_changes(offers) { is_least_work(best, offers, meter) }
  }

  offers.first_where(offer => meter.is_within_limit(offer.vibration)) else try offers.last()
}

// The offer that has the `picked` number of changes, or else the recommended one.
pub fn choose(offers: [Suggestion], picked: Size?, meter: Meter) -> Suggestion? {
  claim if offers.any(offer => offer.changes == picked) {
    result is some(offer) and is_among(offer, offers) and offer.changes == picked
  } else {
    identical(result, recommended(offers, meter))
  }

  offers.first_where(offer => offer.changes == picked) else try recommended(offers, meter)
}

// Follows a job through the calls that plan.stet makes, to the suggestion that's shown.
pub proof fn shown_advice_keeps_the_rules(job: Job, picked: Size?, meter: Meter) {
  claim if suggest(job) returns suggestions
      and worth_offering(suggestions, meter) returns offers
      and choose(offers, picked, meter) returns shown {
    (shown is not none) == has_grounds_for_advice(job)
      and if shown is some(offer) {
        is_among(offer, suggestions)
          and can_be_built(offer.rotor.holes, job.rotor)
          and (picked is not none or is_least_work(offer, suggestions, meter))
      }
  }
}

spec fn is_among(one: Suggestion, others: [Suggestion]) -> Bool {
  any other in others { identical(other, one) }
}

// Whether the offer is this suggestion, or shows the same figure for less work.
spec fn stands_for(offer: Suggestion, suggestion: Suggestion, meter: Meter) -> Bool {
  identical(offer, suggestion)
    or (offer.changes < suggestion.changes
      and meter.shows_same(offer.vibration, suggestion.vibration))
}

// Whether `one` meets the limit if any of the others does, and with no more changes.
spec fn is_least_work(one: Suggestion, others: [Suggestion], meter: Meter) -> Bool {
  every other in others {
    if meter.is_within_limit(other.vibration) {
      meter.is_within_limit(one.vibration) and one.changes <= other.changes
    }
  }
}

// Before a check run, every change is a weight to add.
pub fn title(offer: Suggestion, job: Job) -> Text {
  // "No changes" always leaves the real rotor as it was at the last check run.
  claim if result == "No changes" {
    job.checks.last() is some(check) and has_same_pieces(offer.rotor.holes, check.holes)
  }

  claim if offer.changes == 0 and job.checks.last() is some(check) {
    result
      == if has_same_pieces(offer.rotor.holes, check.holes) {
        "No changes"
      } else {
        "Required only"
      }
  }

  // The trial weight and a weight that can't stay aren't counted, but they still take work.
  if offer.changes == 0 and job.checks.last() is some(check) {
    holes = offer.rotor.holes
    if not steps_to(holes, check.holes, holes).is_empty() { return "Required only" }
  }

  noun = if job.checks.is_empty() { "weight" } else { "change" }
  if offer.changes == 0 { "No {noun}s" } else { offer.changes.with_noun(noun, "{noun}s") }
}

// Whether the same weights are in the same holes, counting the trial weight.
spec fn has_same_pieces(a: [Slot], b: [Slot]) -> Bool {
  a.size == b.size and every hole in 0..a.size {
    if a[hole].has_mass() or b[hole].has_mass() { a[hole] == b[hole] }
  }
}

pub fn instruction(step: Step, job: Job) -> Text {
  match step.verb {
    :remove => "Remove {name(step.piece, job)} from hole {step.hole + 1}"
    :add => "Add {name(step.piece, job)} to hole {step.hole + 1}"
  }
}

pub fn name(piece: Slot, job: Job) -> Text {
  match (piece, job.trial_mass) {
    (:weight(mass), _) => grams(mass)
    (_, some(mass)) => "the {grams(mass)} trial weight"
    else => "the trial weight"
  }
}

pub fn arrangement(holes: [Slot], job: Job) -> Text {
  var parts = List<Text>()
  for hole, piece in holes {
    if piece.has_mass() { parts.push("{name(piece, job)} in hole {hole + 1}") }
  }

  if parts.is_empty() { "no weights" } else { parts.join(", ") }
}

// Says where one weight of any mass would have to go, if it didn't need a hole.
pub fn ideal_weight(correction: Vector, hole_count: Int) -> Text {
  step = 360.0 / F64(hole_count)
  nearest = (correction.degrees() / step).round()
  offset = (correction.degrees() - nearest * step).round()
  hole = "hole {nearest.to_int_clamped(0, hole_count) % hole_count + 1}"
  mass = "{three_figures(correction.size())} g"
  if offset == 0.0 { return "{mass} in {hole}" }
  "{mass}, {offset.abs().to_fixed(0)}° {if offset > 0.0 { "past" } else { "before" }} {hole}"
}

expect ideal_weight(Vector.polar(2.5, 352.0), 12) == "2.5 g, 8° before hole 1"
expect ideal_weight(Vector.polar(12.34, 100.0), 12) == "12.3 g, 10° past hole 4"
