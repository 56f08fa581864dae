// What the log keeps of a finished rotor, and the response that it lends to the next of its kind.
import json { Json }
import unicode
import ./advice { has_grounds_for_advice }
import ./example { is_example }
import ./job { Job, Loan, PerGram, Run, Unit }
import ./reading { Amplitude, Direction, Entry, Reading, is_clear_change }
import ./response { find_response, in_grams, unbalance }
import ./rotor { Grams, Slot, max_holes, min_holes }
import ./vector { Vector }

pub const longest_name = 40

pub type Name = Text where 1 <= it.char_count() <= longest_name

// Nothing changes a record once it's made. `check` is the last check run.
pub type Record {
  pub readonly name: Name,
  pub readonly logged_at: Moment,
  pub readonly first: Reading,
  pub readonly check: Run,
  pub readonly trial_mass: Grams?,
  pub readonly limit: Amplitude?,
  pub readonly unit: Unit,
  pub readonly direction: Direction,
  pub readonly lent: PerGram?,
}
  claim min_holes <= @check.holes.size <= max_holes
  // Only a rotor that was measured to be balanced lends a response.
  claim (@lent is not none) == (@limit is some(limit) and @check.reading.size <= limit)

pub Record is Json

pub fn read_name(typed: Str) -> Name? { Name.of(unicode.trim(typed)) }

pub fn can_be_logged(job: Job) -> Bool {
  claim result
    == (not job.checks.is_empty() and has_grounds_for_advice(job) and not is_example(job))

  not job.checks.is_empty() and find_response(job) is :known(_) and not is_example(job)
}

// It's none if the job can't be logged.
pub fn Record.of_job(job: Job, name: Name, logged_at: Moment) -> Record? {
  claim (result is not none) == can_be_logged(job)

  // It has what was measured, and the weights that were on for it. The drawing has no part in that.
  claim if result is some(record) {
    job.first.reading() == record.first
      and job.checks.last() == record.check
      and record.trial_mass == job.trial_mass
      and record.limit == job.limit
      and record.unit == job.unit
      and record.direction == job.direction
      and record.name == name
      and record.logged_at == logged_at
  }

  // A job that borrowed passes on what it borrowed.
  claim if result?.lent is some(per_gram) and job.loan is some(loan) {
    identical(per_gram, loan.per_gram)
  }

  if is_example(job) { return none }
  :known(response) = find_response(job) else return none
  first = try job.first.reading()
  check = try job.checks.last()
  Record {
    name,
    logged_at,
    first,
    check,
    trial_mass: job.trial_mass,
    limit: job.limit,
    unit: job.unit,
    direction: job.direction,
    lent: if job.limit is some(limit) and check.reading.size <= limit {
      measured_response(job, first, check) else response.per_gram
    } else {
      none
    },
  }
}

// It's none if there was no limit.
pub fn Record.is_balanced(self) -> Bool? {
  claim (result is none) == (@limit is none) and (result == true) == (@lent is not none)

  @check.reading.size <= try @limit
}

// Begins on another rotor of this kind, which borrows the record's response.
pub fn Record.begin_next(self, edit job: Job, leaves_weights: Bool) {
  claim succeeds and job.loan is some(loan) and identical(some(loan.per_gram), @lent)
  claim job.unit == @unit and job.direction == @direction and job.limit == @limit
  claim job.first == Entry {} and job.checks.is_empty()

  // It has the record's ring and blocked holes, and none of its weights.
  claim job.rotor.holes.size == @check.holes.size and every hole, slot in @check.holes {
    job.rotor.holes[hole] == if slot is :blocked { slot } else { Slot.empty }
  }

  // The tray is as New job would leave it.
  claim every mass: Grams {
    job.rotor.in_tray(mass)
      == (old job).rotor.in_tray(mass)
        + if leaves_weights { 0 } else { (old job).rotor.in_use(mass) }
  }

  per_gram = @lent else panic("the record lends nothing")
  hole_count = @check.holes.size
  job.start_over(leaves_weights)
  var rotor = job.rotor.emptied(hole_count)
  for hole, slot in @check.holes {
    if slot is :blocked { rotor.block(hole) }
  }

  job = Job {
    rotor,
    limit: @limit,
    unit: @unit,
    direction: @direction,
    loan: Loan {
      name: @name,
      logged_at: @logged_at,
      per_gram,
      hole_count,
      unit: @unit,
      direction: @direction,
    },
  }
}

// What a gram does, going by the change from the first run to a check run. It's none if that change
// or its weights were too small to learn from, or if the job borrowed and so had no trial.
fn measured_response(job: Job, first: Reading, check: Run) -> Vector? {
  trial_mass = try job.trial_mass
  if not is_clear_change(first, check.reading) { return none }
  combined = combined_unbalance(check.holes, trial_mass)

  // Without this margin, rounding would decide weights that make exactly half.
  if combined.size() < in_grams(trial_mass) / 2.0 - 1e-9 { return none }
  check.reading.vector(job.direction).minus(first.vector(job.direction)).over(combined)
}

fn combined_unbalance(holes: [Slot], trial_mass: Grams) -> Vector {
  var sum = Vector {}
  for hole, slot in holes {
    mass = match slot {
      :weight(mass) => mass
      :trial => trial_mass
      :empty | :blocked => continue
    }

    sum = sum.plus(unbalance(mass, hole, holes.size))
  }

  sum
}
