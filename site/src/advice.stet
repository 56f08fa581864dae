// Turns a job into suggestions. The brief's rules for them are the claims on `suggest`.
import ./job { Job }
import ./meter { Meter }
import ./reading { is_clear_change }
import ./response { Response, find_response, has_stray_run }
import ./rotor { Grams, Rotor, Slot }
import ./search { Move, best_moves, best_moves_that_suffice }
import ./vector { Vector }

pub const most_changes = 3

// `rotor` is how the rotor would end up, after `changes` weights have been added or removed since
// its last run. The trial weight isn't counted among those, and nor is a weight that can't stay.
pub data Suggestion { rotor: Rotor, changes: Size, vibration: Vector }

// The first suggestion changes no weights. Each later one leaves less vibration than the one
// before.
pub fn suggest(job: Job) -> List<Suggestion> {
  claim result.is_empty() == not has_grounds_for_advice(job)

  // A borrowed response only advises on the ring and the meter that it was found with.
  claim if job.loan is some(loan) {
    job.unit == loan.unit and job.direction == loan.direction and every suggestion in result {
      suggestion.rotor.holes.size == loan.hole_count and not suggestion.rotor.holes.has(:trial)
    }
  }

  claim every suggestion in result { can_be_built(suggestion.rotor.holes, job.rotor) }
  claim every suggestion in result { is_same_rotor(suggestion.rotor, job.rotor) }
  claim every suggestion in result {
    find_response(job) is :known(response)
      and identical(suggestion.vibration, response.predict(suggestion.rotor.holes))
  }

  // The first has the last run's weights, and the rest are at most three changes from it.
  claim if result.first() is some(first) {
    first.changes == 0 and keeps_weights_of(first.rotor, job.last_measured())
  }

  claim if result.first() is some(first) { leaves_settled_weights(first.rotor, job) }

  claim every suggestion in result {
    changes_between(result[0].rotor.holes, suggestion.rotor.holes) <= suggestion.changes <= 3
  }

  // The page tells them apart by their number of changes.
  claim has_rising_changes(result)

  // Following a suggestion is never expected to make things worse.
  claim has_falling_vibration(result)

  :known(response) = find_response(job) else return []
  start = starting_point(job)
  suggestions = best_for_each_count(start, response)

  // Light weights are only preferred while that doesn't cost meeting the limit.
  meter = Meter.of_job(job)
  if suggestions.any(it => meter.is_within_limit(it.vibration)) { return suggestions }
  enough = best_within_limit(start, response, meter) else return suggestions
  ending_with(enough, suggestions)
}

pub spec fn has_grounds_for_advice(job: Job) -> Bool {
  if job.loan is none {
    has_clear_trial(job)
  } else {
    job.first.reading() is not none and not has_stray_run(job)
  }
}

spec fn has_clear_trial(job: Job) -> Bool {
  job.trial_mass is not none
    and job.rotor.trial_hole is not none
    and job.first.reading() is some(first)
    and job.second.reading() is some(second)
    and is_clear_change(first, second)
}

pub spec fn has_rising_changes(suggestions: [Suggestion]) -> Bool {
  every later in 0..suggestions.size {
    every earlier in 0..later { suggestions[earlier].changes < suggestions[later].changes }
  }
}

spec fn has_falling_vibration(suggestions: [Suggestion]) -> Bool {
  every i in 1..suggestions.size {
    suggestions[i].vibration.size() < suggestions[i - 1].vibration.size()
  }
}

// Whether it's at most three changes from `start`, and has the prediction for its own weights.
spec fn goes_on_from(suggestion: Suggestion, start: Rotor, response: Response) -> Bool {
  is_same_rotor(suggestion.rotor, start)
    and changes_between(start.holes, suggestion.rotor.holes) <= suggestion.changes <= 3
    and identical(suggestion.vibration, response.predict(suggestion.rotor.holes))
}

// The brief's rules, for an arrangement of weights that's suggested while the drawing shows `now`.
pub spec fn can_be_built(holes: [Slot], now: Rotor) -> Bool {
  holes.size == now.holes.size and every hole in 0..holes.size {
    (holes[hole] is :blocked) == (now.holes[hole] is :blocked)
      and (holes[hole] is :trial) == (now.keeps_trial and hole == now.trial_hole)
      and (if holes[hole] is :weight(mass) { has_enough(mass, holes, now) })
      and (if holes[hole] is :trial and now.tray_trial is some(mass) {
        has_enough(mass, holes, now)
      })
  }
}

// Whether there's a weight of this mass for each hole that calls for one. The trial's hole does, if
// the trial weight is one of them.
spec fn has_enough(mass: Grams, holes: [Slot], now: Rotor) -> Bool {
  holes.count(slot => slot == :weight(mass))
      + (if now.tray_trial == mass and holes.has(:trial) { 1 } else { 0 })
    <= (now.kit.get(mass) else 0)
}

// Whether the two have the same weights to hand, the same blocked holes and the same trial.
spec fn is_same_rotor(a: Rotor, b: Rotor) -> Bool {
  a.has_setup_of(b)
    and every hole in 0..a.holes.size { (a.holes[hole] is :blocked) == (b.holes[hole] is :blocked) }
}

// Whether the rotor has the weights that were `measured`, and no others. One may only be missing if
// its hole is now blocked or has the trial weight, or if there are no longer enough of its size.
spec fn keeps_weights_of(rotor: Rotor, measured: [Slot]) -> Bool {
  measured.size == rotor.holes.size and every hole, was in measured {
    match (was, rotor.holes[hole]) {
      (_, :weight(mass)) => was == :weight(mass)
      (:weight(mass), :empty) => rotor.in_tray(mass) == 0
      else => true
    }
  }
}

// Whether the rotor has every weight that was on at the last run and is still on the drawing.
spec fn leaves_settled_weights(rotor: Rotor, job: Job) -> Bool {
  every hole, was in job.last_measured() {
    if was is :weight(_) and job.rotor.holes[hole] == was { rotor.holes[hole] == was }
  }
}

// How many weights have to be taken off or put on, to get from one arrangement to the other.
spec fn changes_between(from: [Slot], to: [Slot]) -> Int {
  require from.size == to.size

  range_list(0, from.size).sum(hole => changes_in_hole(from[hole], to[hole]))
}

spec fn changes_in_hole(from: Slot, to: Slot) -> Int {
  if from == to { 0 } else { [from, to].count(slot => slot is :weight(_)) }
}

// Suggestions start from the weights of the last run, and not from the drawing, so that they hold
// still while someone follows them. But if a size has run short since, only the drawing can say
// which of those weights is gone.
fn starting_point(job: Job) -> Rotor {
  claim is_same_rotor(result, job.rotor) and keeps_weights_of(result, job.last_measured())
  claim leaves_settled_weights(result, job)

  measured = job.last_measured()
  var rotor = job.rotor
  for hole in 0..rotor.holes.size {
    if rotor.holes[hole] is :weight(_) and rotor.holes[hole] != measured[hole] { rotor.clear(hole) }
  }

  for hole, slot in measured {
    // This is refused if the weight is there already, or if it can't stay.
    if slot is :weight(mass) {
      rotor.fit(hole, mass) catch _ { continue }
    }
  }

  rotor
}

// The best arrangement with no changes, then with up to one, and so on. It ignores the limit.
fn best_for_each_count(start: Rotor, response: Response) -> List<Suggestion> {
  claim result.size > 0 and result[0].changes == 0 and identical(result[0].rotor, start)
  claim every suggestion in result { goes_on_from(suggestion, start, response) }
  claim has_rising_changes(result) and has_falling_vibration(result)

  wanted = response.correction(start.holes)
  var suggestions: List<Suggestion> = [make_moves(start, [], response)]
  for most in 1..=most_changes {
    next = make_moves(start, best_moves(start, wanted, most), response)
    last = suggestions[suggestions.size - 1]
    if next.changes > last.changes and next.vibration.size() < last.vibration.size() {
      suggestions.push(next)
    }
  }

  suggestions
}

// The best of the arrangements that meet the limit, for a rotor that doesn't as it is.
fn best_within_limit(start: Rotor, response: Response, meter: Meter) -> Suggestion? {
  claim if result is some(best) { best.changes > 0 and goes_on_from(best, start, response) }

  moves = best_moves_that_suffice(
    start,
    response.correction(start.holes),
    most_changes,
    (try meter.edge_of_limit()) / response.per_gram.size(),
    tried => meter.is_within_limit(make_moves(start, tried, response).vibration),
  )

  if moves.is_empty() { none } else { make_moves(start, moves, response) }
}

// Puts one that meets the limit after those that don't, in place of any with as many changes or
// more.
fn ending_with(enough: Suggestion, over: [Suggestion]) -> List<Suggestion> {
  proved require over.size > 0 and over[0].changes < enough.changes
  proved require has_rising_changes(over) and has_falling_vibration(over)
  claim result.size > 1 and identical(result[result.size - 1], enough)
  claim every i in 0..result.size - 1 { i < over.size and identical(result[i], over[i]) }
  claim every i in result.size - 1..over.size { over[i].changes >= enough.changes }
  claim has_rising_changes(result) and has_falling_vibration(result)

  kept = over.find_where(it => it.changes >= enough.changes) else over.size
  if not (enough.vibration.size() < over[kept - 1].vibration.size()) {
    panic("a vibration met the limit, and a smaller one didn't")
  }

  over[..kept] + [enough]
}

fn make_moves(start: Rotor, moves: [Move], response: Response) -> Suggestion {
  claim is_same_rotor(result.rotor, start) and result.changes == moves.size
  claim changes_between(start.holes, result.rotor.holes) <= moves.size
  claim if moves.is_empty() { identical(result.rotor, start) }
  claim identical(result.vibration, response.predict(result.rotor.holes))

  var rotor = start
  for done, move in moves {
    invariant is_same_rotor(rotor, start) and changes_between(start.holes, rotor.holes) <= done

    spec before = rotor.holes
    match move {
      :remove(hole) => if rotor.holes[hole] is :weight(_) {
        rotor.clear(hole)
      } else {
        panic("the search emptied a hole that has no weight")
      }
      :add(hole, mass) => rotor.fit(hole, mass) catch _ { panic("the search broke a rule") }
    }

    spec moved = match move {
      :remove(hole) | :add(hole, _) => hole
    }

    proof one_move_is_one_change(start.holes, before, rotor.holes, moved)
  }

  Suggestion { changes: moves.size, vibration: response.predict(rotor.holes), rotor }
}

proof fn one_move_is_one_change(start: [Slot], before: [Slot], after: [Slot], moved: Int) {
  require before.size == start.size and after.size == start.size and 0 <= moved < start.size
  require every hole in 0..start.size { hole == moved or after[hole] == before[hole] }
  require before[moved] is :empty or after[moved] is :empty
  claim changes_between(start, after) <= changes_between(start, before) + 1
}
