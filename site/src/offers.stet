// Which suggestions are worth showing, and which of them is chosen.
import ./advice { Suggestion, can_be_built, has_grounds_for_advice, has_rising_changes, suggest }
import ./job { Job }
import ./meter { Meter }

// Leaves out any whose gain is too small for the meter to show. Changing nothing is only offered if
// that's good enough, or if nothing would help.
pub fn worth_offering(suggestions: [Suggestion], meter: Meter) -> List<Suggestion> {
  claim result.is_empty() == suggestions.is_empty()
  claim every offer in result { is_among(offer, suggestions) }
  claim every i in 1..result.size {
    not meter.shows_same(result[i - 1].vibration, result[i].vibration)
  }

  claim if has_rising_changes(suggestions) {
    has_rising_changes(result)
      and if result.size > 1 and result[0].changes == 0 {
        meter.is_within_limit(result[0].vibration)
      }
  }

  // No suggestion is lost, unless it's over the limit and shows no gain on changing nothing.
  claim if has_rising_changes(suggestions) {
    every suggestion in suggestions {
      (any offer in result { stands_for(offer, suggestion, meter) })
        or (stands_for(suggestions[0], suggestion, meter)
          and not meter.is_within_limit(suggestion.vibration))
    }
  }

  var offers = List<Suggestion>()
  for done, suggestion in suggestions {
    invariant if done == 0 {
      offers.is_empty()
    } else {
      offers.size > 0 and identical(offers[0], suggestions[0])
    }

    if offers.last() is some(last) and meter.shows_same(last.vibration, suggestion.vibration) {
      continue
    }

    offers.push(suggestion)
  }

  if offers.size > 1 and not meter.is_within_limit(offers[0].vibration) { _ = offers.remove(0) }
  offers
}

// The least work that meets the limit, or else the least vibration.
fn recommended(offers: [Suggestion], meter: Meter) -> Suggestion? {
  claim (result is none) == offers.is_empty()
  claim if result is some(best) {
    is_among(best, offers)
      and (meter.is_within_limit(best.vibration) or identical(best, offers[offers.size - 1]))
      and if has_rising_changes(offers) { is_least_work(best, offers, meter) }
  }

  offers.first_where(offer => meter.is_within_limit(offer.vibration)) else try offers.last()
}

// The offer that has the `picked` number of changes, or else the recommended one.
pub fn choose(offers: [Suggestion], picked: Size?, meter: Meter) -> Suggestion? {
  claim if offers.any(offer => offer.changes == picked) {
    result is some(offer) and is_among(offer, offers) and offer.changes == picked
  } else {
    identical(result, recommended(offers, meter))
  }

  offers.first_where(offer => offer.changes == picked) else try recommended(offers, meter)
}

// Follows a job through the calls that plan.stet makes, to the suggestion that's shown.
pub proof fn shown_advice_keeps_the_rules(job: Job, picked: Size?, meter: Meter) {
  claim if suggest(job) returns suggestions
      and worth_offering(suggestions, meter) returns offers
      and choose(offers, picked, meter) returns shown {
    (shown is not none) == has_grounds_for_advice(job)
      and if shown is some(offer) {
        is_among(offer, suggestions)
          and can_be_built(offer.rotor.holes, job.rotor)
          and (picked is not none or is_least_work(offer, suggestions, meter))
      }
  }
}

spec fn is_among(one: Suggestion, others: [Suggestion]) -> Bool {
  any other in others { identical(other, one) }
}

// Whether the offer is this suggestion, or shows the same figure for less work.
spec fn stands_for(offer: Suggestion, suggestion: Suggestion, meter: Meter) -> Bool {
  identical(offer, suggestion)
    or (offer.changes < suggestion.changes
      and meter.shows_same(offer.vibration, suggestion.vibration))
}

// Whether `one` meets the limit if any of the others does, and with no more changes.
spec fn is_least_work(one: Suggestion, others: [Suggestion], meter: Meter) -> Bool {
  every other in others {
    if meter.is_within_limit(other.vibration) {
      meter.is_within_limit(one.vibration) and one.changes <= other.changes
    }
  }
}
