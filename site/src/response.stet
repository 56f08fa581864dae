// How the rotor responds to weights, by the influence coefficient method. Vibration is taken to be
// linear in unbalance, so what one trial weight did tells us what any weight will do in any hole.
import ./job { Job, Run }
import ./reading { Direction, in_units, is_clear_change }
import ./rotor { Grams, Slot, hole_degrees }
import ./vector { Vector }

// `per_gram` is the vibration that a gram in the first hole adds, and `bare` is the vibration with
// no weights on.
pub type Response { pub readonly per_gram: Vector, pub readonly bare: Vector, trial_mass: Grams? }

// It's `in_doubt` if the response is borrowed, and a check run is stray.
pub type Finding = incomplete | weak_trial | in_doubt | known(Response)

// This is the only way to get a Response, and so a prediction or a suggestion.
pub fn find_response(job: Job) -> Finding {
  claim if job.loan is none {
    match (job.first.reading(), job.trial_mass, job.rotor.trial_hole, job.second.reading()) {
      (some(first), some(_), some(_), some(second)) => if is_clear_change(first, second) {
        result is :known(_)
      } else {
        result is :weak_trial
      }
      else => result is :incomplete
    }
  }

  claim if job.loan is some(loan) {
    match result {
      :incomplete => job.first.reading() is none
      :weak_trial => false
      :in_doubt => has_stray_run(job)
      :known(response) => job.first.reading() is not none
        and not has_stray_run(job)
        and identical(response.per_gram, loan.per_gram)
    }
  }

  finding = find_before_checks(job)
  :known(response) = finding else return finding
  if job.loan is not none and first_stray(job) is not none { return :in_doubt }

  // The latest run is the best guide.
  :known(response.after(job.checks, job.direction))
}

// A trial weight from the tray gives the same response as a typed one of that mass, whatever the
// tray and the drawing have.
pub proof fn tray_trial_is_like_typed(from_tray: Job, typed: Job) {
  require from_tray.trial_mass == typed.trial_mass
    and from_tray.rotor.trial_hole == typed.rotor.trial_hole
  require from_tray.rotor.holes.size == typed.rotor.holes.size
    and from_tray.direction == typed.direction
  require from_tray.first == typed.first and from_tray.second == typed.second
  require from_tray.loan is none and typed.loan is none
  claim if find_response(from_tray) returns one and find_response(typed) returns other {
    match (one, other) {
      (:known(a), :known(b)) => identical(a.per_gram, b.per_gram)
      else => identical(one, other)
    }
  }
}

// What's known from the first run and the trial or the loan.
fn find_before_checks(job: Job) -> Finding {
  first = job.first.reading() else return :incomplete
  bare = first.vector(job.direction)
  if job.loan is some(loan) {
    return :known(Response { per_gram: loan.per_gram, bare, trial_mass: none })
  }

  trial_mass = job.trial_mass else return :incomplete
  trial_hole = job.rotor.trial_hole else return :incomplete
  second = job.second.reading() else return :incomplete
  if not is_clear_change(first, second) { return :weak_trial }

  trial = unbalance(trial_mass, trial_hole, job.rotor.holes.size)
  per_gram = second.vector(job.direction).minus(bare).over(trial)
  :known(Response { per_gram, bare, trial_mass })
}

// Whatever the last of these runs differs by is put down to the rotor itself.
fn Response.after(self, checks: [Run], direction: Direction) -> Response {
  check = checks.last() else return self
  surprise = check.reading.vector(direction).minus(@predict(check.holes))
  Response { ..self, bare: @bare.plus(surprise) }
}

// If this check run is stray, returns the prediction that it missed. That's made from the run
// before, so one surprise isn't held against all the runs that follow it.
pub fn missed_prediction(job: Job, index: Size) -> Vector? {
  require index < job.checks.size
  claim if job.limit is some(limit) and job.checks[index].reading.size <= limit { result is none }

  first = try job.first.size
  :known(response) = find_before_checks(job) else return none
  check = job.checks[index]
  if job.limit is some(limit) and check.reading.size <= limit { return none }
  predicted = response.after(job.checks[..index], job.direction).predict(check.holes)
  miss = check.reading.vector(job.direction).minus(predicted).size()

  // Without this margin, rounding would decide a run that misses by exactly half.
  if miss > in_units(first) / 2.0 + 1e-9 { predicted } else { none }
}

// The index of the earliest check run that's stray.
pub fn first_stray(job: Job) -> Size? {
  claim (result is not none) == has_stray_run(job)
  claim if result is some(index) {
    index < job.checks.size and missed_prediction(job, index) is not none
  }

  for index in 0..job.checks.size {
    if missed_prediction(job, index) is not none { return index }
  }

  none
}

pub spec fn has_stray_run(job: Job) -> Bool {
  any index in 0..job.checks.size { missed_prediction(job, index) is not none }
}

pub fn in_grams(mass: Grams) -> F64 { F64(mass.units) / 100.0 }

pub fn unbalance(mass: Grams, hole: Int, hole_count: Int) -> Vector {
  Vector.polar(in_grams(mass), hole_degrees(hole, hole_count))
}

// The vibration that's added by what's in one of the holes.
pub fn Response.effect(self, holes: [Slot], hole: Size) -> Vector {
  match holes[hole] {
    :weight(mass) => @per_gram.times(unbalance(mass, hole, holes.size))
    :trial => {
      mass = @trial_mass else panic("a job that borrows has a trial weight")
      @per_gram.times(unbalance(mass, hole, holes.size))
    }
    :empty | :blocked => Vector {}
  }
}

pub fn Response.predict(self, holes: [Slot]) -> Vector {
  var vibration = @bare
  for hole in 0..holes.size { vibration = vibration.plus(@effect(holes, hole)) }

  vibration
}

// The unbalance in grams that would exactly cancel the vibration, if it were added to these holes.
pub fn Response.correction(self, holes: [Slot]) -> Vector {
  @predict(holes).over(@per_gram).scaled(-1.0)
}
